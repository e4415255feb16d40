fn names_in_groups(joins: List<(Text, List<Text>)>) -> List<Text> {
  find(Map.of_pairs(joins)).map(group => group.keys().sorted().join(" "))
}

test "a cycle is one group, and a module on its own is another" {
  expect names_in_groups([("a", ["b"]), ("b", ["c"]), ("c", ["a"]), ("d", [])]) == ["a b c", "d"]
}

test "a library is in one group with everything that imports it" {
  expect names_in_groups([("a", ["lib"]), ("b", ["lib"]), ("lib", [])]) == ["a b lib"]
}

test "a module may import itself, or one that's missing" {
  expect names_in_groups([("a", ["a"]), ("b", ["gone"])]) == ["a", "b gone"]
}

type Node = Int where 0 <= it < 6

test "the groups match a simple model, so none is larger than it has to be" (
  edges: [(Node, Node)],
) {
  var joins = Joins(), labels = List.filled_by(6, node => node)
  for node in 0..6 { joins["{node}"] = [] }
  for (from, to) in edges {
    joins["{from}"].push("{to}")
    (merged, kept) = (labels[from], labels[to])
    labels = labels.map(label => if label == merged { kept } else { label })
  }

  groups = find(joins)
  for a in 0..6 {
    for b in 0..6 {
      together = groups.count(group => group.has("{a}") and group.has("{b}"))
      expect together == if labels[a] == labels[b] { 1 } else { 0 }
    }
  }
}
