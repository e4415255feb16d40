// Accepts games, and runs each one's connection in a task of its own.
import net
import tasks
import ./builds { Snapshot }
import ./latest { Builds }
import ./links { Link }
import ./policies { Policy }
import ./protocol { ping_interval }
import ./reports { Reports }
import ./sessions { Session }
import ./wording { report }

// Serves games until the task is canceled.
pub fn serve(listener: net.Conn, reply_timeout: Duration, policy: Policy) {
  tasks.workers(
    () => listener.next_client(),
    connection => {
      var link = Link.new(connection, reply_timeout)
      attend(edit link, policy)
      link.close()
    },
  )
}

// Nothing is remembered about a session once it's gone. When it returns, its hello says what it
// has.
fn attend(edit link: Link, policy: Policy) {
  name = link.hello() catch e {
    return Reports.add("a connection was dropped, because {e.reason}")
  }

  report(name, "connected, with {link.loaded.size.with_noun("module", "modules")} loaded")
  follow_builds(edit link, name, policy) catch e {
    report(name, "disconnected, because {e.reason}")
  }
}

fn follow_builds(edit link: Link, name: Str, policy: Policy) {
  // The game's state and code are only touched once it has said that it's paused.
  claim before Session.use_pause(_, _) { last Link.wait_for_pause returned true }
  claim before Session.use_pause(_, _) {
    after Session.use_pause returned _ { Link.wait_for_pause returned true }
  }

  claim before Link.send(_, message) {
    if message is :save(_) | :apply(_) { last Link.wait_for_pause returned true }
  }

  claim never uses Link.save except [Session.use_pause]
  claim never uses Link.apply except [Session.use_pause]

  // No pause is ignored, which would leave the game waiting in it.
  claim before Link.wait_for_pause(_) {
    after Link.wait_for_pause returned true { Session.use_pause called }
  }

  claim after Link.wait_for_pause returned true { Session.use_pause called }

  // A game that came with modules isn't asked to pause, or sent a patch, unless one of those has
  // had a file.
  claim before Link.send(_, message) {
    if message is :pause | :save(_) | :apply(_) {
      any Snapshot.recognizes(snapshot, _) returned _ {
        (old link).loaded.is_empty()
          or any module, _ in (old link).loaded { snapshot.known.has(module) }
      }
    }
  }

  var session = Session.new(name, policy, link.loaded.keys())
  var seen = 0
  var is_pause_requested = false
  var next_ping = Clock.monotonic() + ping_interval
  while not tasks.is_canceled() {
    if Clock.monotonic() >= next_ping {
      link.ping()
      next_ping = Clock.monotonic() + ping_interval
    }

    is_paused = tasks.cancel_when(
      () => link.wait_for_pause(),
      () => latest.wait_for_news(seen, next_ping - Clock.monotonic()),
    )

    var has_work = false
    if Builds.has_news(seen) and Builds.snapshot() is some(snapshot) {
      seen = Builds.number()
      has_work = session.review(link.loaded, snapshot)
    }

    if is_paused {
      is_pause_requested = false
      session.use_pause(edit link)
    } else if has_work and not is_pause_requested {
      link.request_pause()
      is_pause_requested = true
    }
  }

  fail links.stopping()
}
