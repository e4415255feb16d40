// Hands the newest build from the watcher to the sessions, which share nothing else.
import tasks
import ./builds { Snapshot }

pub shared port Builds = Latest { publish, withdraw, has_news, number, snapshot }

// Builds are numbered from 1, so `count` is 0 until the first is ready. There's no `newest` from
// when a save is noticed until its first build is ready.
pub type Latest { count: Int, newest: Frozen<Snapshot>? }

const published = tasks.Notify.new()

pub fn Latest.new() -> Latest { Latest { count: 0, newest: none } }

pub fn Latest.publish(edit self, take snapshot: Frozen<Snapshot>) {
  @count += 1
  @newest = snapshot
  published.wake_all()
}

pub fn Latest.withdraw(edit self) { @newest = none }

pub fn Latest.has_news(self, seen: Int) -> Bool { @newest is not none and @count != seen }

pub fn Latest.number(self) -> Int { @count }

pub fn Latest.snapshot(self) -> Frozen<Snapshot>? { @newest }

// Waits until there's a build other than the one with the number `seen`.
pub fn wait_for_news(seen: Int, timeout: Duration) {
  _ = published.wait_until(timeout, () => Builds.has_news(seen))
}
