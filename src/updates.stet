// Carries out one step of a plan in a paused game. The claims here say what a game may be sent.
import ./builds { Build }
import ./carries
import ./links { Link, Lost }
import ./losses { Protection }
import ./misfits { Misfits }
import ./patches
import ./plans { Loaded, Step }
import ./policies { Policy }
import ./sources { FieldId }

// What a patch does to the session's values.
pub data Outcome { unfit: Misfits, lost: List<FieldId> }

// Whether it has just what the step started afresh, and just what it lost.
spec fn Outcome.is_exact(self, step: Step, at_pause: Loaded, build: Build) -> Bool {
  last Policy.misfits returned unfit and identical(@unfit, unfit) and every id: FieldId {
    @lost.has(id) == losses.is_lost(id, step.changed, at_pause, build, unfit)
  }
}

// The connection was lost after the patch may have reached the game.
pub data Unconfirmed { outcome: Outcome, cause: Lost }

// Starting misfits afresh would lose these values, which the protection doesn't allow.
pub data WouldLose { fields: List<FieldId> }

pub fn carry_out(
  edit link: Link,
  step: Step,
  at_pause: Loaded,
  build: Build,
  policy: Policy,
  protection: Protection,
) -> Outcome {
  // Only a whole group in which everything compiled gets this far.
  proved require plans.is_sound(step, link.loaded, build) and step.unready.is_empty()
  proved require plans.has_its_sources(step.group, at_pause, build)

  // The pause's earlier steps haven't touched it.
  proved require every name in step.group { identical(link.loaded.get(name), at_pause.get(name)) }

  // Nor does the protection forbid a loss that the declarations show.
  proved require every id: FieldId {
    if losses.is_lost(id, step.changed, at_pause, build, Misfits()) { protection.allows(id) }
  }

  // The game gets one patch for all of the group, or none if a conversion fails.
  claim Link.apply.calls.size <= 1
  claim before Link.apply(_, patch) {
    patches.covers(patch, step, build) and patches.prepare never failed
  }

  // Nobody loses their place to a restart that a conversion could have spared them.
  claim before Link.apply(_, patch) {
    (patch.action is :restart)
      == any name in step.changed { plans.needs_restart(name, at_pause, build) }
  }

  // Unchanged and converted fields go back with the values that the game has just saved.
  claim before Link.apply(_, patch) {
    last Link.save(_, _) returned saved
      and last Policy.misfits returned unfit
      and every name, load in patch.load {
        patches.keeps_values(load, name, (old link).loaded, saved)
          and patches.rounds_nothing(load, name, (old link).loaded, saved, unfit)
      }
  }

  // So do carried ones, and that takes at least a conversion.
  claim before Link.apply(_, patch) {
    last Link.save(_, _) returned saved
      and last Policy.misfits returned unfit
      and every name, load in patch.load {
        patches.carries_values(load, name, at_pause, build, saved, unfit)
          and (patch.action is not :swap or not plans.is_filled(name, at_pause, build))
      }
  }

  // No value goes missing, apart from those that are reported, and that the protection looks at.
  claim before Link.apply(_, patch) {
    last Link.save(_, _) returned saved
      and last Policy.misfits returned unfit
      and every id: FieldId {
        if carries.is_loaded(at_pause, id.module, id.field) {
          patch.spares(id, at_pause, saved)
            or losses.is_lost(id, step.changed, at_pause, build, unfit)
        }
      }
  }

  // A field only starts afresh with --reset-unfit, and if the value that was just saved doesn't
  // fit.
  claim before Link.apply(_, _) {
    last Link.save(_, _) returned saved
      and last Policy.misfits returned unfit
      and every id, misfit in unfit {
        policy.resets_unfit
          and step.changed.has(id.module)
          and misfit.is_for(id, at_pause, build, saved)
      }
  }

  // It then has its initial value.
  claim before Link.apply(_, patch) {
    last Policy.misfits returned unfit
      and every name, load in patch.load { patches.resets_misfits(load, name, unfit) }
  }

  // Whatever the game has saved, the protection allows each loss.
  claim before Link.apply(_, _) {
    last Policy.misfits returned unfit and every id: FieldId {
      if losses.is_lost(id, step.changed, at_pause, build, unfit) { protection.allows(id) }
    }
  }

  // The outcome is exact, even if there's no telling whether the game applied the patch.
  claim if succeeds { result.is_exact(step, at_pause, build) }
  claim if fails Unconfirmed(sent) { sent.outcome.is_exact(step, at_pause, build) }
  claim (Link.apply failed Lost(_)) == (fails Unconfirmed(_))

  // The record then has all of the group as the build does, or else is as it was.
  claim succeeds == (Link.apply returned _)
  claim if fails { identical(link.loaded, old link.loaded) }
  claim if succeeds {
    plans.is_carried_out(step, old link.loaded, link.loaded, build)
  }

  saved = link.save(patches.modules_to_save(step, at_pause, build))
  unfit = policy.misfits(step, at_pause, build, saved)
  patch = patches.prepare(step, at_pause, build, saved, unfit)

  // The caller has checked the losses that don't depend on the saved values.
  if not unfit.is_empty() {
    forbidden = protection.forbidden(step.changed, at_pause, build, unfit)
    if not forbidden.is_empty() { fail WouldLose { fields: forbidden } }
  }

  prove every id: FieldId {
    if carries.is_loaded(at_pause, id.module, id.field) {
      patch.spares(id, at_pause, saved) or losses.is_lost(id, step.changed, at_pause, build, unfit)
    }
  } by {
    patches.spares_the_rest(patch, id, step, at_pause, build, saved, unfit)
  }

  lost = losses.find(step.changed, at_pause, build, unfit)
  outcome = Outcome { unfit, lost }
  link.apply(patch) catch Lost(cause) { fail Unconfirmed { outcome, cause } }
  outcome
}
