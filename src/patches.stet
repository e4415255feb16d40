// Turns one step of a plan into the patch that a game applies, all at once or not at all.
import json { Json }
import ./builds { Build, Declaration, Module }
import ./carries
import ./losses
import ./misfits { Misfits }
import ./plans { Action, Loaded, Step }
import ./sources { Field, FieldId }
import ./states { Fields, State }

pub data Patch is Json { action: Action, load: Map<Text, Load>, unload: List<Text> }

// `state` replaces the module's whole state. Without it, the game keeps the state that it has.
pub data Load { declaration: Declaration, code: List<u8>, state: State? }

// The state of some of a game's modules, by name.
pub type Saved = Map<Text, State>

// Returns the modules whose state `prepare` needs from the game.
pub fn modules_to_save(step: Step, loaded: Loaded, build: Build) -> List<Text> {
  converted = step.changed.filter(
    name => loaded.has(name)
      and build.has(name)
      and plans.module_action(name, loaded, build) is not :swap
  )
  var names =
    converted + carries.carried(step.changed, loaded, build).map(source => copy source.module)
  names.sort()
  names.dedup()
  names
}

// Whether the patch changes just the step's modules, and every one of them, to what the build has.
pub spec fn covers(patch: Patch, step: Step, build: Build) -> Bool {
  (every name: Text {
    patch.load.has(name) == (step.changed.has(name) and build.has(name))
  })
    and (every name: Text {
      patch.unload.has(name) == (step.changed.has(name) and not build.has(name))
    })
    and (every name, load in patch.load {
      build.get(name) is some(:compiled(module))
        and load.code == module.code
        and identical(load.declaration, module.declaration)
    })
}

// Whether the load sends back the saved value of each field whose name and type are unchanged, or
// else leaves alone a state that still suits the new code.
pub spec fn keeps_values(load: Load, module: Text, loaded: Loaded, saved: Saved) -> Bool {
  was = loaded.get(module) else return load.state is not none
  state = load.state else return plans.are_same_fields(was.fields, load.declaration.fields)
  every name, field in load.declaration.fields {
    if states.is_unchanged(was.fields, name, field) {
      saved.has(module) and saved[module].has(name) and state.get(name) == saved[module][name]
    }
  }
}

// Whether each field that the load converts to another type has the value that was saved, unless
// it's in `unfit`.
pub spec fn rounds_nothing(
  load: Load,
  module: Text,
  loaded: Loaded,
  saved: Saved,
  unfit: Misfits,
) -> Bool {
  was = loaded.get(module) else return true
  every name, field in load.declaration.fields {
    unfit.has(FieldId { module, field: name })
      or states.is_not_rounded(
        was.fields,
        name,
        field,
        saved.get(module) else State(),
        load.state else State(),
      )
  }
}

// Whether each of the load's fields that's in `unfit` has its initial value.
pub spec fn resets_misfits(load: Load, module: Text, unfit: Misfits) -> Bool {
  every name, field in load.declaration.fields {
    if unfit.has(FieldId { module, field: name }) {
      load.state is some(state) and state.get(name) == field.initial
    }
  }
}

// Whether `value`, in this field, is what the game saved for `source`.
spec fn is_value_of(
  value: Text,
  field: Field,
  source: FieldId,
  loaded: Loaded,
  saved: Saved,
) -> Bool {
  loaded.get(source.module) is some(was)
    and saved.get(source.module) is some(state)
    and states.has_saved_value(was.fields, source.field, field, state, value)
}

spec fn is_filled_from(
  value: Text,
  field: Field,
  source: FieldId,
  loaded: Loaded,
  saved: Saved,
) -> Bool {
  if carries.is_beyond_converting(field, source, loaded) { return value == field.initial }
  is_value_of(value, field, source, loaded, saved)
}

// Whether each field that a `carry` line fills has its source's value, unless their types are
// incompatible or it's in `unfit`.
pub spec fn carries_values(
  load: Load,
  module: Text,
  loaded: Loaded,
  build: Build,
  saved: Saved,
  unfit: Misfits,
) -> Bool {
  build.get(module) is some(:compiled(now)) and every name, field in now.declaration.fields {
    if carries.source_of(module, now, name, loaded) is some(source)
        and not unfit.has(FieldId { module, field: name }) {
      load.state is some(state)
        and state.has(name)
        and is_filled_from(state[name], field, source, loaded, saved)
    }
  }
}

// Whether the game still has this field's value once it has applied the patch. Either its module's
// state is left alone, or the value is sent back in some field.
pub spec fn Patch.spares(self, id: FieldId, loaded: Loaded, saved: Saved) -> Bool {
  (not @load.has(id.module) and not @unload.has(id.module))
    or (@load.get(id.module) is some(load)
      and load.state is none
      and load.declaration.fields.has(id.field))
    or any _, load in @load {
      load.state is some(state) and any name, field in load.declaration.fields {
        state.has(name) and is_value_of(state[name], field, id, loaded, saved)
      }
    }
}

// The fields in `unfit` start afresh. Any other value that doesn't fit fails the conversion.
pub fn prepare(
  step: Step,
  loaded: Loaded,
  build: Build,
  saved: Saved,
  unfit: Misfits = Misfits(),
) -> Patch {
  proved require every name in step.changed { not plans.is_unready(build, name) }
  proved require every id, misfit in unfit { misfit.is_for(id, loaded, build, saved) }
  claim if succeeds { covers(result, step, build) }
  claim if succeeds {
    every name, load in result.load {
      keeps_values(load, name, loaded, saved) and rounds_nothing(load, name, loaded, saved, unfit)
    }
  }

  claim if succeeds {
    every name, load in result.load {
      carries_values(load, name, loaded, build, saved, unfit) and resets_misfits(load, name, unfit)
    }
  }

  claim if succeeds {
    result.action == plans.action_for(step.changed, loaded, build)
  }

  // A code swap can't fail here.
  claim if fails {
    any name in step.changed { plans.module_action(name, loaded, build) is not :swap }
  }

  var load = Map<Text, Load>(), unload = List<Text>()
  for name in step.changed {
    match build.get(name) {
      some(:compiled(module)) => load[name] = load_for(name, module, loaded, build, saved, unfit)
      some(:unready(_, _)) => panic("a step with an unready module is never carried out")
      none => unload.push(name)
    }
  }

  Patch { action: plans.action_for(step.changed, loaded, build), load, unload }
}

// A value that a patch doesn't spare is one that `losses` finds.
pub proof fn spares_the_rest(
  patch: Patch,
  id: FieldId,
  step: Step,
  loaded: Loaded,
  build: Build,
  saved: Saved,
  unfit: Misfits,
) {
  require covers(patch, step, build), carries.is_loaded(loaded, id.module, id.field)
  require every name, load in patch.load {
    keeps_values(load, name, loaded, saved)
      and rounds_nothing(load, name, loaded, saved, unfit)
      and carries_values(load, name, loaded, build, saved, unfit)
  }

  claim patch.spares(id, loaded, saved) or losses.is_lost(id, step.changed, loaded, build, unfit)
}

fn load_for(
  name: Text,
  module: Module,
  loaded: Loaded,
  build: Build,
  saved: Saved,
  unfit: Misfits,
) -> Load {
  proved require identical(build.get(name), some(:compiled(module)))
  proved require every id, misfit in unfit { misfit.is_for(id, loaded, build, saved) }
  claim if succeeds {
    result.code == module.code and identical(result.declaration, module.declaration)
  }

  claim if succeeds { keeps_values(result, name, loaded, saved) }
  claim if succeeds { rounds_nothing(result, name, loaded, saved, unfit) }
  claim if succeeds { carries_values(result, name, loaded, build, saved, unfit) }
  claim if succeeds { resets_misfits(result, name, unfit) }
  claim if fails { plans.module_action(name, loaded, build) is not :swap }

  Module { declaration, code, .. } = module
  if plans.module_action(name, loaded, build) is :swap and loaded.has(name) {
    return Load { declaration, code, state: none }
  }

  before = loaded.get(name)?.fields else Fields()
  var state = states.convert(name, before, declaration.fields, saved.get(name) else State(), unfit)
  spec converted = state
  filled = carries.sources_for(name, module, loaded)
  for key, source in filled {
    invariant every other: Text {
      (filled.has(other) and not unfit.has(FieldId { module: name, field: other }))
        or state.get(other) == converted.get(other)
    }

    invariant every done, from in filled {
      _rest.has(done)
        or unfit.has(FieldId { module: name, field: done })
        or (state.has(done)
          and is_filled_from(state[done], declaration.fields[done], from, loaded, saved))
    }

    if unfit.has(FieldId { module: name, field: key }) { continue }
    state[key] = carried_value(declaration.fields[key], source, loaded, saved)
  }

  Load { declaration, code, state }
}

fn carried_value(field: Field, source: FieldId, loaded: Loaded, saved: Saved) -> Text {
  proved require carries.is_loaded(loaded, source.module, source.field)
  claim if succeeds { is_filled_from(result, field, source, loaded, saved) }

  (before, state) = (loaded[source.module].fields, saved.get(source.module) else State())
  states.new_value(before, source, field, state)
}

// Whether a game that had `before` has `after` once it has applied the patch.
pub spec fn Patch.leads(self, before: Loaded, after: Loaded) -> Bool {
  every name: Text {
    if @load.get(name) is some(load) {
      after.get(name) is some(now) and identical(now, load.declaration)
    } else if @unload.has(name) {
      not after.has(name)
    } else {
      identical(after.get(name), before.get(name))
    }
  }
}

// Records that the game has applied this patch.
pub fn Patch.record_in(self, edit loaded: Loaded) {
  claim @leads(old loaded, loaded)

  for name in @unload { loaded.swap_remove(name) }
  for name, load in @load { loaded[name] = load.declaration }
}
