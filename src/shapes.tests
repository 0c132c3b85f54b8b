test "nodes that share the same children out differently have different shapes" {
  leaf = Node { kind: "leaf" }
  first = Node { kind: "if", slots: [[leaf], []] }
  second = Node { kind: "if", slots: [[], [leaf]] }
  shapes = Shapes(Node { kind: "list", slots: [[first, second, first]] })
  expect shapes.of([1]) != shapes.of([3]) and shapes.of([1]) == shapes.of([5])
}
