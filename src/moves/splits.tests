import random
import ../../tests/helpers/drawing { draw }
import ../edits { differences }

// Jobs with edges to and from some hubs, and a few edges among the hubs.
fn jobs(edit rng: random.Rng, prefix: Str, hubs: [Text]) -> Text {
  edges = List.filled_by(rng.below(40), _ => {
    hub = hubs[rng.below(hubs.size)]
    other = if rng.below(4) == 0 { hubs[rng.below(hubs.size)] } else { "{prefix}{rng.below(8)}" }
    if rng.below(4) == 0 { "{hub} {other}" } else { "{other} {hub}" }
  })

  edges.join(",")
}

test "a new node's origin is the one node that lost all its neighbors, as trying each node shows" {
  var rng = random.new(each(0..500))
  var hubs = List.filled_by(each(5, 150), at => "hub{at}")
  rng.shuffle(edit hubs)
  (first, second) = (jobs(edit rng, "x", hubs[..5]), jobs(edit rng, "y", hubs[..5]))

  // One more job touches nearly every hub, so that many different neighbors can be lost.
  rest = hubs[2..]
  before = draw("{hubs.join(",")}, {rest.map(hub => "old {hub}").join(",")}, {first}")
  after = draw("{hubs.join(",")}, {rest.map(hub => "new {hub}").join(",")}, {second}")
  scene = Scene(Ledger(differences(before, after)), :added, before, after)
  lost = neighbors_by_node(before.edges.difference(after.edges).keys(), (_, _) => true)
  for _, neighbors in scene.gained {
    taken = neighbors.keys().filter(neighbor => lost.any((_, its) => its.has(neighbor)))
    wholes = lost.keys().filter(whole => {
      outside = taken.filter(neighbor => neighbor.other != whole)
      outside.size > 0 and outside.all(neighbor => lost[whole].has(neighbor))
    })

    expect scene.origin(taken) == if wholes is [whole] { whole } else { none }
  }
}
