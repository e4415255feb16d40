// The words of the reports on a session.
import ./builds { Build }
import ./losses { Protection }
import ./misfits
import ./plans { Loaded, Step }
import ./policies { Verdict }
import ./reports { Reports }
import ./sources { FieldId }
import ./updates { Outcome }

pub const wrong_folder = "left alone, because none of its modules is in this folder"
pub const up_to_date = "up to date"

pub fn report(name: Str, outcome: Str) { Reports.add("session {name}: {outcome}") }

pub fn title(step: Step, loaded: Loaded, build: Build) -> Text {
  modules = step.changed.map(name => if build.has(name) { copy name } else { "{name} (removed)" })
  "{plans.action_for(step.changed, loaded, build).title} of {modules.join(", ")}"
}

// What's reported about a step before any pause.
pub fn plan_lines(
  step: Step,
  verdict: Verdict,
  loaded: Loaded,
  build: Build,
  protection: Protection,
) -> List<Text> {
  match verdict {
    :go => ["{title(step, loaded, build)}: waiting for a safe pause"]
    :unready => reasons_to_wait(step, build).map(reason => left_alone(step, reason))
    :would_lose(fields) => [would_lose(step, fields, protection)]
  }
}

fn left_alone(step: Step, reason: Str) -> Text {
  "{step.changed.join(", ")} left alone, because {reason}"
}

pub fn would_lose(step: Step, fields: [FieldId], protection: Protection) -> Text {
  var reason = "{losses.describe(fields)} would be lost"
  if protection is :while_unreadable(_, module) {
    reason.add(" while {module}'s declarations can't be read")
  }

  left_alone(step, reason)
}

fn reasons_to_wait(step: Step, build: Build) -> List<Text> {
  broken = step.unready.filter(module => build[module] is not :unready(_, :compiling))
  compiling = step.unready.filter(module => build[module] is :unready(_, :compiling))
  var reasons = List<Text>()
  if not broken.is_empty() { reasons.push("{broken.join(", ")} didn't compile") }
  if not compiling.is_empty() {
    reasons.push(
      "{compiling.join(", ")} {if compiling.size == 1 { "is" } else { "are" }} still compiling"
    )
  }

  reasons
}

// `what` is the step's title, here and below.
pub fn failed(what: Str, reason: Str) -> Text {
  "{what}: failed, so the previous code stays: {reason}"
}

pub fn refused(what: Str, reason: Str) -> Text {
  "{what}: the game refused, so the previous code stays: {reason}"
}

// The game wasn't sent the patch.
pub fn interrupted(what: Str) -> Text { "{what}: {interruption}" }

pub table Ending | verdict: Str | starts: Str        | lost: Str {
  done           | "done"       | "starts"           | "lost"
  interrupted    | interruption | "may have started" | "may have lost"
}

const interruption = "interrupted, and will be checked when the session returns"

pub fn report_outcome(name: Str, what: Str, outcome: Outcome, ending: Ending) {
  claim report called
  claim every id, misfit in outcome.unfit {
    report(name, misfit.describe_reset(id, ending.starts)) called
  }

  report(name, "{what}: {ending.verdict}")
  lines = misfits.describe_resets(outcome.unfit, ending.starts)
  for at, line in lines {
    invariant every done in lines[..at] { report(name, done) called }

    report(name, line)
  }

  if not outcome.lost.is_empty() {
    report(name, "{ending.lost} {losses.describe(outcome.lost)}")
  }
}
