// Finds the modules that have to be swapped together.
import graph

// Each module's name, with the names that it imports.
pub type Imports = Map<Text, List<Text>>

// Whether no import leads into the group or out of it.
pub spec fn is_closed(group: Set<Text>, imports: Imports) -> Bool {
  every name, targets in imports {
    every target in targets { group.has(name) == group.has(target) }
  }
}

// Splits the modules into groups that are joined by imports, in either direction.
pub fn find(imports: Imports) -> List<Set<Text>> {
  claim every group in result { is_closed(group, imports) }
  claim every name, _ in imports {
    any group in result { group.has(name) }
  }

  neighbors = both_ways(imports)
  var groups = List<Set<Text>>(), seen = Set<Text>()
  for name, _ in imports {
    if seen.has(name) { continue }
    group = graph.reachable([name], member => neighbors.get(member) else [])
    seen.add_all(group)
    groups.push(group)
  }

  groups
}

spec fn leads_to(edges: Imports, from: Text, to: Text) -> Bool {
  edges.get(from) is some(targets) and targets.has(to)
}

fn both_ways(imports: Imports) -> Imports {
  claim every name, targets in imports {
    every target in targets {
      leads_to(result, name, target) and leads_to(result, target, name)
    }
  }

  var neighbors = Imports()
  for name, targets in imports {
    for target in targets {
      neighbors.get_or_insert(name, []).push(target)
      neighbors.get_or_insert(target, []).push(name)
    }
  }

  neighbors
}
