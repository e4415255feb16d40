// Keeps each connected game up to date. Every session has a task of its own, and shares nothing
// with the others but the latest build.
import net
import tasks
import ./builds { Build, Snapshot }
import ./latest { Builds }
import ./links { Link, Lost, NotUnicode }
import ./losses { Protection }
import ./plans { Loaded, Step }
import ./policies { Policy }
import ./protocol { Rejection, ping_interval }
import ./reports { Reports }
import ./sources { FieldId }
import ./states { ConversionFailed }
import ./updates { Unconfirmed, WouldLose, carry_out }
import ./wording { report, report_outcome }

// Serves games until the task is canceled.
pub fn serve(listener: net.Conn, reply_timeout: Duration, policy: Policy) {
  tasks.workers(
    () => listener.next_client(),
    connection => {
      var link = Link.new(connection, reply_timeout)
      attend(edit link, policy)
      link.close()
    },
  )
}

// Nothing is remembered about a session once it's gone. When it returns, its hello says what it
// has.
fn attend(edit link: Link, policy: Policy) {
  name = link.hello() catch e {
    return Reports.add("a connection was dropped, because {e.reason}")
  }

  report(name, "connected, with {link.loaded.size.with_noun("module", "modules")} loaded")
  follow_builds(edit link, name, policy) catch e {
    report(name, "disconnected, because {e.reason}")
  }
}

// A step asks for one pause after each save, so one that fails doesn't pause the game over and
// over.
fn follow_builds(edit link: Link, name: Str, policy: Policy) {
  // The game's state and code are only touched once it has said that it's paused.
  claim before use_pause(_, _, _, _) { last Link.wait_for_pause returned true }
  claim before use_pause(_, _, _, _) {
    after use_pause returned _ { Link.wait_for_pause returned true }
  }

  claim before Link.send(_, message) {
    if message is :save(_) | :apply(_) { last Link.wait_for_pause returned true }
  }

  claim never uses Link.save except [use_pause]
  claim never uses Link.apply except [use_pause]

  // No pause is ignored, which would leave the game waiting in it.
  claim before Link.wait_for_pause(_) {
    after Link.wait_for_pause returned true { use_pause called }
  }

  claim after Link.wait_for_pause returned true { use_pause called }

  // A game that came with modules isn't asked to pause, or sent a patch, unless one of those has
  // had a file.
  claim before Link.send(_, message) {
    if message is :pause | :save(_) | :apply(_) {
      any Snapshot.recognizes(snapshot, _) returned _ {
        (old link).loaded.is_empty()
          or any module, _ in (old link).loaded { snapshot.known.has(module) }
      }
    }
  }

  arrived_with = link.loaded.keys()
  var told = Told {}
  var seen = 0
  var is_pause_requested = false
  var awaiting_drop = List<FieldId>()
  var next_ping = Clock.monotonic() + ping_interval
  while not tasks.is_canceled() {
    if Clock.monotonic() >= next_ping {
      link.ping()
      next_ping = Clock.monotonic() + ping_interval
    }

    is_paused = tasks.cancel_when(
      () => link.wait_for_pause(),
      () => latest.wait_for_news(seen, next_ping - Clock.monotonic()),
    )

    var has_work = false
    if Builds.has_news(seen) and Builds.snapshot() is some(snapshot) {
      seen = Builds.number()
      notices = outlook(link.loaded, snapshot, arrived_with, policy)
      news = told.keep_new(notices, snapshot.save_number)
      for notice in news { report(name, notice.text) }

      // A `drop` line that compiles late changes no notice if it's only a reset that needs it.
      due = if losses.is_any_dropped(awaiting_drop, snapshot.build) { notices } else { news }
      has_work = due.any(notice => notice.needs_pause)
    }

    if is_paused {
      is_pause_requested = false
      awaiting_drop = use_pause(edit link, name, arrived_with, policy)
    } else if has_work and not is_pause_requested {
      link.request_pause()
      is_pause_requested = true
    }
  }

  fail links.stopping()
}

// One line of the report on a session's plan.
data Notice { text: Text, needs_pause: Bool = false }

// The notices of the last snapshot that a session saw.
type Told { save_number: Int = 0, texts: Set<Text> = Set() }

// Leaves out the notices that the same save has already given.
fn Told.keep_new(edit self, notices: [Notice], save_number: Int) -> List<Notice> {
  news = notices.filter(notice => save_number != @save_number or not @texts.has(notice.text))
  self = Told { save_number, texts: Set.of(notices.map(notice => copy notice.text)) }
  news
}

fn outlook(
  loaded: Loaded,
  snapshot: Snapshot,
  arrived_with: [Text],
  policy: Policy,
) -> List<Notice> {
  if not snapshot.recognizes(arrived_with) { return [Notice { text: wording.wrong_folder }] }

  build = snapshot.build
  steps = plans.plan(loaded, build)
  if steps.is_empty() { return [Notice { text: wording.up_to_date }] }
  protection = Protection.new(policy.is_protected, build)
  steps.flat_map(step => {
    verdict = policies.judge(step, loaded, build, protection)
    lines = wording.plan_lines(step, verdict, loaded, build, protection)
    lines.map(text => Notice { text, needs_pause: verdict is :go })
  })
}

// Brings a paused game up to the newest build, which may be later than the one that it was paused
// for. If there's none, the game is just resumed, and the next build asks again if it has work.
// Returns the values that a reset wasn't allowed to lose.
fn use_pause(edit link: Link, name: Str, arrived_with: [Text], policy: Policy) -> List<FieldId> {
  // Whatever goes wrong, the game is told to resume.
  claim Link.resume called

  // That's the last thing it's told.
  claim before Link.save(_, _) { Link.resume never called }
  claim before Link.apply(_, _) { Link.resume never called }

  var awaiting_drop = List<FieldId>()
  if Builds.snapshot() is some(snapshot) and snapshot.recognizes(arrived_with) {
    awaiting_drop = catch_up(edit link, name, snapshot.build, policy) catch e {
      link.resume() catch _ {}  // The first failure is the one to report.
      fail e
    }
  }

  link.resume()
  report(name, "resumed")
  awaiting_drop
}

fn catch_up(edit link: Link, name: Str, build: Build, policy: Policy) -> List<FieldId> {
  // However the pause ends, no module has been changed while one that's joined to it, by an import
  // or a `carry` line, is left out of date.
  claim plans.leaves_nobody_behind(old link.loaded, link.loaded, build)

  // With --protect, or while any declarations can't be read, only the losses that a `drop` line
  // names are allowed. `carry_out` makes no others, whether the declarations show them or not.
  claim before carry_out(_, _, _, used, given, allowed) {
    identical(used, build) and given == policy and every id: FieldId {
      allowed.allows(id)
        == (not losses.are_held_back(policy.is_protected, build) or losses.is_dropped(id, build))
    }
  }

  // Without --protect, and unless something fails, one pause brings a session of any age all the
  // way to the build.
  claim if succeeds
      and not policy.is_protected
      and carry_out never failed
      and every module, _ in build { not plans.is_unready(build, module) } {
    every module: Text { plans.is_current(link.loaded, build, module) }
  }

  // A line's source is what the session had when it paused, and not what an earlier step loaded.
  claim before carry_out(_, _, had, _) { identical(had, (old link).loaded) }

  // Each step that's tried is followed by a report, however it ends.
  claim after carry_out returned _ { report called }
  claim after carry_out failed _ { report called }

  // A finished one's is of its own outcome.
  claim after carry_out returned finished {
    report_outcome(outcome: finished, ending: :done) called
  }

  // So is that of one that was interrupted after its patch was sent.
  claim after carry_out failed Unconfirmed(sent) {
    report_outcome(outcome: sent.outcome, ending: :interrupted) called
  }

  at_pause = copy link.loaded
  steps = plans.plan(at_pause, build)
  protection = Protection.new(policy.is_protected, build)
  var awaiting_drop = List<FieldId>()
  for at, step in steps {
    invariant every later in at..steps.size { plans.is_sound(steps[later], link.loaded, build) }
    invariant plans.leaves_nobody_behind(old link.loaded, link.loaded, build)
    invariant every later in at..steps.size {
      every module in steps[later].group {
        identical(link.loaded.get(module), at_pause.get(module))
      }
    }

    invariant if not policy.is_protected
        and carry_out never failed
        and every module, _ in build { not plans.is_unready(build, module) } {
      every module: Text {
        plans.is_current(link.loaded, build, module)
          or any later in at..steps.size { steps[later].changed.has(module) }
      }
    }

    if policies.judge(step, at_pause, build, protection) is not :go { continue }

    what = wording.title(step, at_pause, build)
    spec before = link.loaded
    outcome = carry_out(edit link, step, at_pause, build, policy, protection) catch e {
      match e {
        WouldLose(loss) => {
          report(name, wording.would_lose(step, loss.fields, protection))
          awaiting_drop.extend(loss.fields)
        }
        ConversionFailed(failure) => report(name, wording.failed(what, failure.describe()))
        NotUnicode(_) => report(name, wording.failed(what, "a value has half a character"))
        Rejection(rejection) => report(name, wording.refused(what, rejection.reason))
        Lost(failure) => {
          report(name, wording.interrupted(what))
          fail failure
        }
        Unconfirmed(sent) => {
          report_outcome(name, what, sent.outcome, :interrupted)
          fail sent.cause
        }
      }

      continue
    }

    proof plans.goes_together(step, old link.loaded, before, link.loaded, build)
    prove every later in at + 1..steps.size {
      plans.is_sound(steps[later], link.loaded, build)
    } by {
      plans.stays_sound(step, steps[later], before, link.loaded, build)
    }

    report_outcome(name, what, outcome, :done)
  }

  awaiting_drop
}
