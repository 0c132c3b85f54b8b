test "trees have the same fingerprint only if they're equal" (a: Node, b: Node) {
  expect (of(a) == of(b)) == (a == b)
}

test "moving a byte, a name or a child to the next field changes the fingerprint" {
  leaf = Node { kind: "" }
  trees = [
    Node { kind: "ab" },
    Node { kind: "a", text: "b" },
    Node { kind: "", defines: ["a", "b"] },
    Node { kind: "", defines: ["ab"] },
    Node { kind: "", defines: ["a"], uses: ["b"] },
    Node { kind: "", uses: ["a", "b"] },
    Node { kind: "", slots: [[leaf, leaf], []] },
    Node { kind: "", slots: [[leaf], [leaf]] },
  ]

  expect Set.of(trees.map(root => of(root))).size == trees.size
}
