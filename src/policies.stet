// Decides whether a step may go ahead, and which values it starts afresh.
import ./builds { Build }
import ./losses { Protection }
import ./misfits { Misfits }
import ./patches { Saved }
import ./plans { Loaded, Step }
import ./sources { FieldId }

// What the command line says about losing values.
pub data Policy { is_protected: Bool, resets_unfit: Bool }

// Returns the fields that the step starts afresh, because their values don't fit.
pub fn Policy.misfits(self, step: Step, loaded: Loaded, build: Build, saved: Saved) -> Misfits {
  if @resets_unfit { misfits.find(step.changed, loaded, build, saved) } else { Misfits() }
}

pub type Verdict = go | unready | would_lose(List<FieldId>)

// This goes by the declarations alone. A reset's loss only shows once the game has saved its state.
pub fn judge(step: Step, loaded: Loaded, build: Build, protection: Protection) -> Verdict {
  claim (result is :go)
    == (step.unready.is_empty() and every id: FieldId {
      if losses.is_lost(id, step.changed, loaded, build, Misfits()) { protection.allows(id) }
    })

  claim (result is :unready) == not step.unready.is_empty()
  claim if result is :would_lose(fields) {
    not fields.is_empty() and not protection.allows(fields[0])
  }

  if not step.unready.is_empty() { return :unready }
  forbidden = protection.forbidden(step.changed, loaded, build)
  if forbidden.is_empty() { return :go }
  :would_lose(forbidden)
}
