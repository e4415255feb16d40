// Finds the modules that have to be swapped together.
import graph

// Each module's name, with the names that it's joined to by its imports and its `carry` lines.
pub type Joins = Map<Text, List<Text>>

// Whether no join leads into the group or out of it.
pub spec fn is_closed(group: Set<Text>, joins: Joins) -> Bool {
  every name, targets in joins {
    every target in targets { group.has(name) == group.has(target) }
  }
}

pub spec fn are_apart(one: Set<Text>, other: Set<Text>) -> Bool {
  every name in one { not other.has(name) }
}

// Splits the modules into groups, following joins in either direction.
pub fn find(joins: Joins) -> List<Set<Text>> {
  claim every group in result { is_closed(group, joins) }
  claim every name, _ in joins {
    any group in result { group.has(name) }
  }

  // No module is in two groups.
  claim every later in 0..result.size {
    every earlier in 0..later { are_apart(result[earlier], result[later]) }
  }

  neighbors = both_ways(joins)
  var groups = List<Set<Text>>(), seen = Set<Text>()
  for name, _ in joins {
    invariant is_closed(seen, joins)
    invariant every done in groups {
      every member in done { seen.has(member) }
    }

    if seen.has(name) { continue }
    group = graph.reachable([name], member => neighbors.get(member) else [])
    proof stays_outside(group.keys(), name, neighbors, seen)
    seen.add_all(group)
    groups.push(group)
  }

  groups
}

// A search that starts outside a set never enters it, if no edge does.
proof fn stays_outside(found: [Text], start: Text, edges: Joins, set: Set<Text>) {
  require not set.has(start)
  require every from: Text, to: Text {
    if leads_to(edges, from, to) { set.has(from) == set.has(to) }
  }

  require every at, node in found {
    node == start or any earlier in 0..at { leads_to(edges, found[earlier], node) }
  }

  claim every node in found { not set.has(node) }

  if found.size > 0 { stays_outside(found[..found.size - 1], start, edges, set) }
}

spec fn leads_to(edges: Joins, from: Text, to: Text) -> Bool {
  edges.get(from) is some(targets) and targets.has(to)
}

fn both_ways(joins: Joins) -> Joins {
  claim every name, targets in joins {
    every target in targets {
      leads_to(result, name, target) and leads_to(result, target, name)
    }
  }

  claim every from: Text, to: Text {
    if leads_to(result, from, to) { leads_to(joins, from, to) or leads_to(joins, to, from) }
  }

  var neighbors = Joins()
  for name, targets in joins {
    for target in targets {
      neighbors.get_or_insert(name, []).push(target)
      neighbors.get_or_insert(target, []).push(name)
    }
  }

  neighbors
}
