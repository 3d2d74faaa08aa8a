import ../../tests/helpers/drawing { draw }
import ../../tests/helpers/words { story }

expect story("a b", "a b") == []
expect story("a b", "a b=B") == [`rename b to "B"`]
expect story("a b, c", "a, b, c -no c") == ["disconnect a -> b", "connect c -[no]-> c"]

test "a node comes and goes with its edges" {
  changes = find_changes(draw("a x, b"), draw("a, b n m b"))
  expect changes.map(change => change.edits.map(step => "{step}").join(", "))
    == [`+ m "m", + m -> b`, `+ n "n", + b -> n, + n -> m`, `- x "x", - a -> x`]

  expect story("a x, b", "a, b n m b") == ["add m", "add n", "remove x"]
}

test "an edge with a new label, target or source is one change" {
  expect story("a -yes b", "a -no b") == [`rename a -[yes]-> b to "no"`]
  expect story("a b, c", "a c, b") == ["redirect a -> b to c"]
  expect story("a b, c", "a, c b") == ["redirect a -> b to come from c"]
}

test "labels are compared byte for byte" {
  expect story("a=Ship -Yes b", "a=ship -yes b")
    == [`rename a -[Yes]-> b to "yes"`, `rename a to "ship"`]
  expect story("a=\u{e9}", "a=e\u{301}") == ["rename a to \"e\u{301}\""]
}

test "swapped branches are two redirects" {
  expect story("a -yes b, a -no c", "a -yes c, a -no b")
    == ["redirect a -[yes]-> b to c", "redirect a -[no]-> c to b"]
}

test "an edge can be redirected to a new node, or away from a removed one" {
  expect story("a b", "a n, b") == ["redirect a -> b to n", "add n"]
  expect story("a x, b", "a b") == ["redirect a -> x to b", "remove x"]
}

test "a node whose key changed is one move, but with a new label it's replaced, edges and all" {
  expect story("a x=Step b", "a y=Step b") == ["change key x to y"]
  expect story("a x=Step b", "a y=Stage b") == ["add y", "remove x"]
}

test "it isn't guessed which of several edges went where" {
  expect story("a b, c, d", "a c, a d, b")
    == ["disconnect a -> b", "connect a -> c", "connect a -> d"]
  expect story("a b, a c, d", "a d, b, c")
    == ["disconnect a -> b", "disconnect a -> c", "connect a -> d"]
}

test "a reversed edge is no redirect" {
  expect story("a b", "b a") == ["disconnect a -> b", "connect b -> a"]
}

test "a node put on an edge is a splice, and taking it out is a bypass" {
  expect story("a b", "a n b") == ["splice n into a -> b"]
  expect story("a n b", "a b") == ["bypass n with a -> b"]
  expect story("a -yes b", "a -yes n b") == ["splice n into a -[yes]-> b"]
  expect story("a a", "a n a") == ["splice n into a -> a"]
}

test "a chain or a diamond is spliced in as one" {
  expect story("a b", "a z y x b") == ["splice z, y and x into a -> b"]
  expect story("a s p t b, s q t", "a b") == ["bypass s, p, q and t with a -> b"]
}

test "one node can be spliced into several edges" {
  expect story("a c, b c", "a n c, b n") == ["splice n into a -> c and b -> c"]
  expect story("a b, a c", "a n b, n c") == ["splice n into a -> b and a -> c"]
}

test "a splice leaves its side branches to other changes" {
  expect story("a b", "a n -yes b, n -no e") == ["splice n into a -> b", "add e"]
  expect story("a b, c", "a n b, n c") == ["splice n into a -> b", "connect n -> c"]
}

test "a spliced chain is found though another change has an edge into it" {
  expect story("a b c", "a m n b p c, b -retry n")
    == ["splice p into b -> c", "splice m and n into a -> b", "connect b -[retry]-> n"]

  expect story("a m b, c p q d, m -no q", "a b, c d")
    == ["bypass m with a -> b", "bypass p and q with c -> d", "disconnect m -[no]-> q"]
}

test "a route is found though 15 other possible starts lead into it" {
  others = List.filled_by(15, at => "c e{at + 1} z").join(", ")
  expect story("a b, c d, f", "a y z b, f d, {others}").has("splice y and z into a -> b")
}

test "an edge is replaced only once" {
  expect story("a b", "a m b, a n b") == ["splice m into a -> b", "add n"]
}

test "of parallel edges, a route replaces those whose label is on its way in or its way out" {
  parallel = "a -yes b, a -no b"
  (route, splice_clause, bypass_clause) = each(
    ("a -yes n b", "", ""),
    ("a n -yes b", ", changing a -[yes]-> b to a -> n", ", changing a -> n to a -[yes]-> b"),
  )
  expect story(parallel, route)
    == ["splice n into a -[yes]-> b{splice_clause}", "disconnect a -[no]-> b"]
  expect story(route, parallel)
    == ["bypass n with a -[yes]-> b{bypass_clause}", "connect a -[no]-> b"]
}

test "a route replaces a parallel edge for each label that it has, and none if it has neither" {
  both = "a -[no]-> b and a -[yes]-> b"
  expect story("a -yes b, a -no b", "a -yes n -no b")
    == ["splice n into {both}, changing {both} to a -[yes]-> n"]

  expect story("a -yes b, a -no b", "a n b")
    == ["add n", "disconnect a -[no]-> b", "disconnect a -[yes]-> b"]
}

test "a route beside an edge that stays isn't a splice" {
  expect story("a b", "a b, a n b") == ["add n"]
}

test "a node that moved is spliced in one place and bypassed in another" {
  expect story("a x b c d", "a b c x d") == ["splice x into c -> d", "bypass x with a -> b"]
}

test "two nodes that move together are redirects" {
  expect story("a x y b c d", "a b c x y d")
    == ["redirect a -> x to b", "redirect c -> d to x", "redirect y -> b to d"]
}

test "when neighbors swap places, the first by id is said to have moved" {
  expect story("a x b c", "a b x c") == ["splice b into a -> x", "bypass b with x -> c"]
}

test "a node can be split into a sequence or side by side, and merged again" {
  divided = each("a p q b", "a p b, a q b", "a p, q b")
  expect story("a x b", divided) == ["split x into p and q"]
  expect story(divided, "a x b") == ["merge p and q into x"]
}

test "the node that's split can be one of the parts" {
  whole = "a x c, b x d"
  divided = each("a x c, b p d", "a x c, b p d, x p", "a x c, x d, b p d")
  expect story(whole, divided) == ["split x into x and p"]
  expect story(divided, whole) == ["merge x and p into x"]
}

test "the edges that a split node keeps may run beside those that it hands on" {
  whole = "a -text x -text b, a -image x -image b"
  divided = "a -text x -text b, a -image p -image b"
  expect story(whole, divided) == ["split x into x and p"]
  expect story(divided, whole) == ["merge x and p into x"]
}

test "a node that keeps no edge isn't merged into, even next to a split" {
  expect story("a q b, x y c", "a x b, x p c, x r c") == [
    "split y into p and r",
    "redirect a -> q to x",
    "redirect q -> b to come from x",
    "remove q",
  ]
}

test "a mere copy is no split, and its removal is no merger" {
  (single, copied) = ("a x=Job b", "a x=Job b, a y=Job b")
  expect story(single, copied) == ["add y"] and story(copied, single) == ["remove y"]
}

test "a leaf is only a part of a node that stays if their labels agree" {
  expect story("a x=End, b y=End", "a x=End, b x") == ["merge x and y into x"]
  expect story("a x=End, b y=Error", "a x=End, b x") == ["redirect b -> y to x", "remove y"]
}

test "edges that a split dropped or added are told separately" {
  expect story("a x b, x c, d", "a p b, a q b, q d, c")
    == ["split x into p and q", "connect q -> d", "disconnect x -> c"]
}

test "it's no split if most of the edges were dropped, or the node kept none" {
  expect story("a x b, x c", "a p, a q, b, c") == ["add p", "add q", "remove x"]
  expect story("a x b", "a p b, x")
    == ["redirect a -> x to p", "redirect x -> b to come from p", "add p"]
}

test "the parts of a whole that goes have to inherit most of its edges, and half isn't most" {
  expect story("a x b, c x d", "a p q b, c, d") == ["add p", "add q", "remove x"]
  expect story("a p q b, c, d", "a x b, c x d") == ["add x", "remove p", "remove q"]
  expect story("a x b, c x", "a p q b, c") == ["split x into p and q", "disconnect c -> x"]
}

test "most of a part's outside edges have to be ones that the whole had, and half isn't most" {
  expect story("a x b, c", "a p q b, c p") == ["add p", "add q", "remove x"]
  expect story("a p q b, c p", "a x b, c") == ["add x", "remove p", "remove q"]
  expect story("a x b, d x, c", "a p q b, d p, c p") == ["split x into p and q", "connect c -> p"]
}

test "it isn't guessed which of two nodes was split" {
  expect story("a x b, a y b", "a p q b") == ["add p", "add q", "remove x", "remove y"]
}

test "two splits that hand on the same edge are both told" {
  expect story("a x=X y=Y b", "a x=X q=Y, p=X y=Y b")
    == ["split x into x and p", "split y into y and q"]
}
