// Compares a build with what one session has loaded, and decides what to do about the differences.
import json { Json }
import ./builds { Build, Declaration }
import ./carries
import ./groups { Joins }
import ./states { Fields }

// The modules that a session is running, by name.
pub type Loaded = Map<Text, Declaration>

// From the least disruptive to the most.
pub table Action | title: Str {
  swap           | "code swap"
  convert        | "state conversion"
  restart        | "restart"
}

pub Action is Json

// One group's part of a plan. `changed` has the modules to load or unload, which go together. They
// are all left alone if any module in the group is `unready`.
pub data Step { group: Set<Text>, changed: List<Text>, unready: List<Text> }

// Whether the module has failed, or is still compiling.
pub spec fn is_unready(build: Build, name: Text) -> Bool { build.get(name) is some(:unready(_, _)) }

// Whether the session has this module as the build does, or neither has it.
pub spec fn is_current(loaded: Loaded, build: Build, name: Text) -> Bool {
  match build.get(name) {
    some(:compiled(module)) => loaded.get(name) == module.declaration
    some(:unready(_, _)) => false
    none => not loaded.has(name)
  }
}

// Whether no import crosses the edge of the group, in the old code or in the new.
pub spec fn is_whole(group: Set<Text>, loaded: Loaded, build: Build) -> Bool {
  (every name, declaration in loaded {
    every target in declaration.imports { group.has(name) == group.has(target) }
  })
    and (every name, entry in build {
      every target in entry.imports() { group.has(name) == group.has(target) }
    })
}

// Whether a `carry` line of `name` applies, and takes from `other`.
spec fn carries_from(name: Text, other: Text, loaded: Loaded, build: Build) -> Bool {
  build.get(name) is some(entry)
    and any line in entry.carries() { carries.takes_from(line, name, other, loaded) }
}

// Whether no `carry` line that applies crosses the edge of the group. This is apart from
// `is_sound`, since one step may load what a line in a later one names.
pub spec fn has_its_sources(group: Set<Text>, loaded: Loaded, build: Build) -> Bool {
  every name: Text, other: Text {
    if carries_from(name, other, loaded, build) { group.has(name) == group.has(other) }
  }
}

// Whether the step has all that's out of date in a whole group, and knows of all that's unready.
pub spec fn is_sound(step: Step, loaded: Loaded, build: Build) -> Bool {
  is_whole(step.group, loaded, build)
    and (every name: Text {
      step.changed.has(name) == (step.group.has(name) and not is_current(loaded, build, name))
    })
    and (every name: Text {
      step.unready.has(name) == (step.group.has(name) and is_unready(build, name))
    })
}

// Whether the step's modules have become the build's, and no other has changed.
pub spec fn is_carried_out(step: Step, before: Loaded, after: Loaded, build: Build) -> Bool {
  every name: Text {
    if not step.changed.has(name) {
      identical(after.get(name), before.get(name))
    } else if build.get(name) is some(:compiled(module)) {
      after.get(name) is some(now) and identical(now, module.declaration)
    } else {
      not build.has(name) and not after.has(name)
    }
  }
}

// Whether one of these modules imports the other, in the old code or in the new, or carries from
// it.
spec fn are_joined(one: Text, other: Text, loaded: Loaded, build: Build) -> Bool {
  (loaded.get(one) is some(was) and was.imports.has(other))
    or (loaded.get(other) is some(was) and was.imports.has(one))
    or (build.get(one) is some(entry) and entry.imports().has(other))
    or (build.get(other) is some(entry) and entry.imports().has(one))
    or carries_from(one, other, loaded, build)
    or carries_from(other, one, loaded, build)
}

// Whether each module that has changed is now up to date, along with all that are joined to it.
pub spec fn leaves_nobody_behind(before: Loaded, after: Loaded, build: Build) -> Bool {
  every name: Text, other: Text {
    if not identical(after.get(name), before.get(name))
        and (other == name or are_joined(name, other, before, build)) {
      is_current(after, build, other)
    }
  }
}

// Carrying out a step leaves nobody behind, if the steps since `start` haven't.
pub proof fn goes_together(step: Step, start: Loaded, before: Loaded, after: Loaded, build: Build) {
  require is_sound(step, start, build), is_sound(step, before, build)
  require has_its_sources(step.group, start, build)
  require leaves_nobody_behind(start, before, build), is_carried_out(step, before, after, build)

  claim leaves_nobody_behind(start, after, build)
}

// Carrying out one step leaves a step for another group as sound as it was.
pub proof fn stays_sound(done: Step, next: Step, before: Loaded, after: Loaded, build: Build) {
  require is_sound(done, before, build), is_sound(next, before, build)
  require groups.are_apart(done.group, next.group), is_carried_out(done, before, after, build)

  claim is_sound(next, after, build)
}

// Returns a step for each group that's out of date. It looks only at the two ends, so a session
// that has missed many builds goes straight to this one.
pub fn plan(loaded: Loaded, build: Build) -> List<Step> {
  claim every step in result {
    is_sound(step, loaded, build) and not step.changed.is_empty()
  }

  claim every step in result { has_its_sources(step.group, loaded, build) }
  claim every name: Text {
    is_current(loaded, build, name) or any step in result { step.changed.has(name) }
  }

  // So that carrying out one step can't spoil another.
  claim every later in 0..result.size {
    every earlier in 0..later { groups.are_apart(result[earlier].group, result[later].group) }
  }

  var steps = List<Step>()
  all_groups = groups.find(with_carries(old_and_new_imports(loaded, build), loaded, build))
  for at, group in all_groups {
    invariant every done in all_groups[..at] {
      every name in done {
        is_current(loaded, build, name) or any step in steps { step.changed.has(name) }
      }
    }

    invariant every step in steps {
      every later in at..all_groups.size { groups.are_apart(step.group, all_groups[later]) }
    }

    prove is_whole(group, loaded, build)
    step = step_for(group, loaded, build)
    if not step.changed.is_empty() { steps.push(step) }
  }

  steps
}

fn old_and_new_imports(loaded: Loaded, build: Build) -> Joins {
  claim every name, declaration in loaded {
    result.has(name) and every target in declaration.imports { result[name].has(target) }
  }

  claim every name, entry in build {
    result.has(name) and every target in entry.imports() { result[name].has(target) }
  }

  var joins = Joins()
  for name, declaration in loaded { joins[name] = declaration.imports }
  for name, entry in build { joins.get_or_insert(name, []).extend(entry.imports()) }
  joins
}

// A `carry` line that applies joins two modules as an import does.
fn with_carries(take joins: Joins, loaded: Loaded, build: Build) -> Joins {
  claim every name, targets in old joins {
    result.has(name) and every target in targets { result[name].has(target) }
  }

  claim every name: Text, other: Text {
    if carries_from(name, other, loaded, build) { result.has(name) and result[name].has(other) }
  }

  for name, entry in build {
    joins.get_or_insert(name, []).extend(carries.source_modules(name, entry.carries(), loaded))
  }

  joins
}

fn step_for(group: Set<Text>, loaded: Loaded, build: Build) -> Step {
  claim identical(result.group, group)
  claim every name: Text {
    result.changed.has(name) == (group.has(name) and not is_current(loaded, build, name))
  }

  claim every name: Text {
    result.unready.has(name) == (group.has(name) and is_unready(build, name))
  }

  names = group.keys().sorted()
  Step {
    group,
    changed: names.filter(name => differs(loaded, build, name)),
    unready: names.filter(name => build.get(name) is some(:unready(_, _))),
  }
}

fn differs(loaded: Loaded, build: Build, name: Text) -> Bool {
  entry = build.get(name) else return loaded.has(name)
  :compiled(module) = entry else return true
  was = loaded.get(name) else return true
  was != module.declaration
}

// Whether one of the module's fields changes to or from one of the game's own types, from what it
// was or from its source.
pub spec fn needs_restart(module: Text, loaded: Loaded, build: Build) -> Bool {
  build.get(module) is some(:compiled(now)) and any name, field in now.declaration.fields {
    (loaded.get(module) is some(was) and states.is_beyond_converting(was.fields, name, field))
      or (carries.source_of(module, now, name, loaded) is some(source)
        and carries.is_beyond_converting(field, source, loaded))
  }
}

// Whether a `carry` line fills one of the module's fields.
pub spec fn is_filled(module: Text, loaded: Loaded, build: Build) -> Bool {
  build.get(module) is some(:compiled(now)) and any name, _ in now.declaration.fields {
    carries.source_of(module, now, name, loaded) is not none
  }
}

// Returns the most disruptive action that any of these modules needs.
pub fn action_for(names: [Text], loaded: Loaded, build: Build) -> Action {
  claim every name in names { Int(result) >= Int(module_action(name, loaded, build)) }

  // It's never more disruptive than one of them needs.
  claim result is :swap or any name in names { result == module_action(name, loaded, build) }
  claim (result is :restart) == any name in names { needs_restart(name, loaded, build) }

  names.map(name => module_action(name, loaded, build)).max_by(action => Int(action)) else :swap
}

// A module that the session doesn't have yet has no state to convert, unless a line carries some to
// it. One that was removed loses all of its fields.
pub fn module_action(name: Text, loaded: Loaded, build: Build) -> Action {
  claim if loaded.get(name) is some(was) and build.get(name) is some(:compiled(module)) {
    (result is :swap) == are_same_fields(was.fields, module.declaration.fields)
  }

  claim (result is :restart) == needs_restart(name, loaded, build)
  claim if is_filled(name, loaded, build) {
    result is not :swap
  } else if not loaded.has(name) {
    result is :swap
  }

  claim if loaded.get(name) is some(was) and not build.has(name) {
    (result is :swap) == was.fields.is_empty()
  }

  some(:compiled(module)) = build.get(name) else {
    was = loaded.get(name) else return :swap
    return fields_action(was.fields, Fields())
  }

  fields = module.declaration.fields
  filled = carries.sources_for(name, module, loaded)
  if filled.any((field, source) => carries.is_incompatible(fields[field], source, loaded)) {
    return :restart
  }

  was = loaded.get(name) else return if filled.is_empty() { :swap } else { :convert }
  fields_action(was.fields, fields)
}

// Whether every field is still there with the same type, and none was added.
pub spec fn are_same_fields(before: Fields, after: Fields) -> Bool {
  (every name, field in after { states.is_unchanged(before, name, field) })
    and (every name, _ in before { after.has(name) })
}

fn fields_action(before: Fields, after: Fields) -> Action {
  claim (result is :swap) == are_same_fields(before, after)
  claim (result is :restart)
    == any name, field in after { states.is_beyond_converting(before, name, field) }

  if after.any((name, field) => states.change_of(before, name, field) is :incompatible) {
    return :restart
  }

  keeps_types = after.all((name, field) => states.change_of(before, name, field) is :kept)
  if keeps_types and before.all((name, _) => after.has(name)) { :swap } else { :convert }
}
