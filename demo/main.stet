// Compares two versions of a release pipeline, and notices that hotfixes now skip review.

import graphdiff { Graph, Id, compare }

fn connect_in_turn(edit graph: Graph, ids: [Id]) {
  for at in 1..ids.size { graph.connect(ids[at - 1], ids[at]) }
}

fn last_week() -> Graph {
  var graph = Graph()
  commit = graph.add(:key("commit"), "Commit")
  lint = graph.add(:key("lint"), "Lint")
  build = graph.add(:key("build"), "Build")
  test = graph.add(:key("test"), "Run tests")
  review = graph.add(:key("review"), "Review")
  sign = graph.add(:key("sign"), "Sign")
  deploy = graph.add(:key("deploy"), "Deploy")
  hotfix = graph.add(:key("hotfix"), "Hotfix")
  connect_in_turn(edit graph, [commit, lint, build, test, review, sign, deploy])
  graph.connect(hotfix, review)

  // These have no keys. Their numbers are just their places in the file, which will change.
  graph.connect(review, graph.add(:keyless(0), "Notify"), "rejected")
  graph.connect(deploy, graph.add(:keyless(1), "Notify"))
  graph
}

fn this_week() -> Graph {
  var graph = Graph()
  commit = graph.add(:key("commit"), "Commit")
  build = graph.add(:key("build"), "Build")
  unit = graph.add(:key("unit"), "Unit tests")
  browser = graph.add(:key("browser"), "Browser tests")
  review = graph.add(:key("review"), "Review")
  sign = graph.add(:key("sign"), "Sign and stamp")
  deploy = graph.add(:key("deploy"), "Deploy")
  hotfix = graph.add(:key("hotfix"), "Hotfix")
  connect_in_turn(edit graph, [commit, build, unit, review, sign, deploy])
  connect_in_turn(edit graph, [build, browser, review])
  graph.connect(hotfix, sign)

  connect_in_turn(edit graph, [
    deploy,
    graph.add(:keyless(0), "Smoke test"),
    graph.add(:keyless(1), "Notify"),
  ])
  graph.connect(review, graph.add(:keyless(2), "Notify"), "rejected")
  graph
}

fn main() {
  (before, after) = (last_week(), this_week())
  patch = compare(before, after, watching: [:key("hotfix"), :key("review"), :key("deploy")])
  Console.print("{patch}")

  changes = patch.areas.sum(area => area.changes.size)
  Console.print("\n{patch.edits().size} raw differences, told as {changes} changes")
  Console.print("the patch gives this week's graph: {patch.apply(before) == after}")
}
