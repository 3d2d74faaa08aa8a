import ../tests/helpers/generators { Versions }

test "one pass in the quick order leaves nothing to do" (versions: Versions) {
  source = versions.graphs().0
  paths = Paths(source)
  marks = marked(source, source.nodes.keys())
  var words = List.filled(marks.size, u64(0))
  for at in paths.order {
    words[paths.edges[at].0] = passed_back(paths.edges[at], words, marks)
  }

  expect paths.edges_due(words, marks) == []
}

test "the same paths are found without the quick order" (versions: Versions) {
  source = versions.graphs().0
  (paths, ids) = (Paths(source), source.nodes.keys())
  expect Paths { ..paths, order: [] }.between(ids, ids) == paths.between(ids, ids)
}
