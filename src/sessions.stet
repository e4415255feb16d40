// One connected game: what's reported about each build, and what's done in each pause.
import ./builds { Build, Snapshot }
import ./latest { Builds }
import ./links { Link, Lost, NotUnicode }
import ./losses { Protection }
import ./plans { Loaded }
import ./policies { Policy }
import ./protocol { Rejection }
import ./sources { FieldId }
import ./states { ConversionFailed }
import ./updates { Unconfirmed, WouldLose, carry_out }
import ./wording { report, report_outcome }

pub type Session {
  name: Text,
  policy: Policy,
  pub readonly arrived_with: List<Text>,  // the modules that it had when it connected
  told: Told = Told {},
  awaiting_drop: List<FieldId> = [],  // what a reset wasn't allowed to lose in its last pause
}

pub fn Session.new(take name: Text, policy: Policy, take arrived_with: List<Text>) -> Session {
  Session { name, policy, arrived_with }
}

// Reports what a new build means for the session, and returns whether to ask for a pause. A step
// asks for one after each save, so one that fails doesn't pause the game over and over.
pub fn Session.review(edit self, loaded: Loaded, snapshot: Snapshot) -> Bool {
  notices = @outlook(loaded, snapshot)
  news = @told.keep_new(notices, snapshot.save_number)
  for notice in news { report(@name, notice.text) }

  // A `drop` line that compiles late changes no notice if it's only a reset that needs it.
  due = if losses.is_any_dropped(@awaiting_drop, snapshot.build) { notices } else { news }
  due.any(notice => notice.needs_pause)
}

// One line of the report on a session's plan.
data Notice { text: Text, needs_pause: Bool = false }

// The notices of the last snapshot that a session saw.
type Told { save_number: Int = 0, texts: Set<Text> = Set() }

// Leaves out the notices that the same save has already given.
fn Told.keep_new(edit self, notices: [Notice], save_number: Int) -> List<Notice> {
  news = notices.filter(notice => save_number != @save_number or not @texts.has(notice.text))
  self = Told { save_number, texts: Set.of(notices.map(notice => copy notice.text)) }
  news
}

fn Session.outlook(self, loaded: Loaded, snapshot: Snapshot) -> List<Notice> {
  if not snapshot.recognizes(@arrived_with) { return [Notice { text: wording.wrong_folder }] }

  build = snapshot.build
  steps = plans.plan(loaded, build)
  if steps.is_empty() { return [Notice { text: wording.up_to_date }] }
  protection = Protection.new(@policy.is_protected, build)
  steps.flat_map(step => {
    verdict = policies.judge(step, loaded, build, protection)
    lines = wording.plan_lines(step, verdict, loaded, build, protection)
    lines.map(text => Notice { text, needs_pause: verdict is :go })
  })
}

// Brings a paused game up to the newest build, which may be later than the one that it was paused
// for. If there's none, the game is just resumed, and the next build asks again if it has work.
pub fn Session.use_pause(edit self, edit link: Link) {
  // Whatever goes wrong, the game is told to resume.
  claim Link.resume called

  // That's the last thing it's told.
  claim before Link.save(_, _) { Link.resume never called }
  claim before Link.apply(_, _) { Link.resume never called }

  @awaiting_drop.clear()
  if Builds.snapshot() is some(snapshot) and snapshot.recognizes(@arrived_with) {
    @catch_up(edit link, snapshot.build) catch e {
      link.resume() catch _ {}  // The first failure is the one to report.
      fail e
    }
  }

  link.resume()
  report(@name, "resumed")
}

fn Session.catch_up(edit self, edit link: Link, build: Build) {
  // However the pause ends, no module has been changed while one that's joined to it, by an import
  // or a `carry` line, is left out of date.
  claim plans.leaves_nobody_behind(old link.loaded, link.loaded, build)

  // With --protect, or while any declarations can't be read, only the losses that a `drop` line
  // names are allowed. `carry_out` makes no others, whether the declarations show them or not.
  claim before carry_out(_, _, _, used, given, allowed) {
    identical(used, build) and given == (old self).policy and every id: FieldId {
      allowed.allows(id)
        == (not losses.are_held_back((old self).policy.is_protected, build)
          or losses.is_dropped(id, build))
    }
  }

  // Without --protect, and unless something fails, one pause brings a session of any age all the
  // way to the build.
  claim if succeeds
      and not (old self).policy.is_protected
      and carry_out never failed
      and every module, _ in build { not plans.is_unready(build, module) } {
    every module: Text { plans.is_current(link.loaded, build, module) }
  }

  // A line's source is what the session had when it paused, and not what an earlier step loaded.
  claim before carry_out(_, _, had, _) { identical(had, (old link).loaded) }

  // Each step that's tried is followed by a report, however it ends.
  claim after carry_out returned _ { report called }
  claim after carry_out failed _ { report called }

  // A finished one's is of its own outcome.
  claim after carry_out returned finished {
    report_outcome(outcome: finished, ending: :done) called
  }

  // So is that of one that was interrupted after its patch was sent.
  claim after carry_out failed Unconfirmed(sent) {
    report_outcome(outcome: sent.outcome, ending: :interrupted) called
  }

  at_pause = copy link.loaded
  steps = plans.plan(at_pause, build)
  protection = Protection.new(@policy.is_protected, build)
  for at, step in steps {
    // This holds between any two steps, which is why the pause may end at any of them.
    invariant plans.leaves_nobody_behind(old link.loaded, link.loaded, build)
    invariant every later in at..steps.size { plans.is_sound(steps[later], link.loaded, build) }
    invariant every later in at..steps.size {
      every module in steps[later].group {
        identical(link.loaded.get(module), at_pause.get(module))
      }
    }

    invariant if not @policy.is_protected
        and carry_out never failed
        and every module, _ in build { not plans.is_unready(build, module) } {
      every module: Text {
        plans.is_current(link.loaded, build, module)
          or any later in at..steps.size { steps[later].changed.has(module) }
      }
    }

    match policies.judge(step, at_pause, build, protection) {
      :go => {}
      :unready => {
        prove plans.is_unready(build, step.unready[0])
        continue
      }
      :would_lose(_) => {
        prove losses.are_held_back(@policy.is_protected, build)
        continue
      }
    }

    what = wording.title(step, at_pause, build)
    spec before = link.loaded
    outcome = carry_out(edit link, step, at_pause, build, @policy, protection) catch e {
      match e {
        WouldLose(loss) => {
          report(@name, wording.would_lose(step, loss.fields, protection))
          @awaiting_drop.extend(loss.fields)
        }
        ConversionFailed(failure) => report(@name, wording.failed(what, failure.describe()))
        NotUnicode(_) => report(@name, wording.failed(what, "a value has half a character"))
        Rejection(rejection) => report(@name, wording.refused(what, rejection.reason))
        Lost(failure) => {
          report(@name, wording.interrupted(what))
          fail failure
        }
        Unconfirmed(sent) => {
          report_outcome(@name, what, sent.outcome, :interrupted)
          fail sent.cause
        }
      }

      continue
    }

    proof plans.goes_together(step, old link.loaded, before, link.loaded, build)
    prove every later in at + 1..steps.size {
      plans.is_sound(steps[later], link.loaded, build)
    } by {
      plans.stays_sound(step, steps[later], before, link.loaded, build)
    }

    report_outcome(@name, what, outcome, :done)
  }
}
