// A session that returns catches up, unless it's the wrong folder (NOTES.md, rules 5 and 8).
import server/scenarios { close, wait }
import ../main { with_machine }
import ../model { Name }
import ../samples { loaded_of }
import ./games { enter, greet, hear, join, start_game, tell, the_patch }
import ./machine { ShortScript, delete, printed, save, start_swapper }
import ./phrases { gold, left_alone }

// Catching up

test "a returning session goes straight to the newest code, even from a new swapper"
    with scenarios {
  with_machine(() => {
    save("a", "state x: int = 0", "v1")
    var swapper = start_swapper()
    var loaded = join("ann")
    close("ann")

    // Going through this version would have dropped x.
    _ = printed(swapper, () => save("a", "", "v2"))
    _ = printed(swapper, () => save("a", "state x: int = 0", "v3"))
    if each(false, true) {
      swapper.signal(:kill)
      swapper = start_swapper()
    }

    expect greet("ann", loaded) == [:pause]
    patch = the_patch(tell("ann", :paused))
    expect patch.action is :swap and patch.load["a"].code == "v3" and patch.load["a"].state is none

    patch.record_in(edit loaded)
    expect greet("bo", loaded).is_empty()
    expect swapper.stdout().ends_with("session bo: up to date\n")
  })
}

test "a module whose file was deleted while its session was away is unloaded" with scenarios {
  with_machine(() => {
    save("player", "state gold: int = 0", "v1")
    swapper = start_swapper()
    loaded = join("ann")
    close("ann")
    _ = printed(swapper, () => delete("player"))
    expect greet("ann", loaded) == [:pause]
    expect the_patch(tell("ann", :paused)).unload == ["player"]
  })
}

// The wrong folder

test "a swapper on the wrong folder leaves a session alone, until one of its modules has a file"
    with scenarios {
  with_machine(() => {
    save("player", "state gold: int = 0", "v1")
    first = start_swapper()
    ann = start_game("ann")
    expect enter(ann, "set player.gold 940") == "ok"
    first.signal(:kill)

    delete("player")
    save("music", "", "v1")
    second = start_swapper()
    wait(2s)
    expect enter(ann, "show") == `playtest 1; player runs "v1"; gold = 940`
    expect second.stdout().ends_with("{left_alone}\n")

    _ = printed(ann, () => save("player", "state gold: int = 0", "v2"))
    expect enter(ann, "show") == `playtest 1; music runs "v1"; player runs "v2"; gold = 940`
    expect second.stdout().count("session ann: connected") == 1
  })
}

test "a session that's left alone is only ever resumed, and the others are served" with scenarios {
  with_machine(() => {
    has_music = each(true, false)
    if has_music { save("music", "", "v1") }
    swapper = start_swapper()
    expect greet("ann", loaded_of(["player; state gold: int = 0; v1"])).is_empty()
    expect swapper.stdout().ends_with("{left_alone}\n")
    expect tell("ann", :paused) == [:resume]
    if has_music { expect join("bo").keys() == ["music"] }
  })
}

test "naming a session's module in a line doesn't make this its folder" with scenarios {
  with_machine(() => {
    save("player", "{gold}\ncarry * from hero\ndrop hero.*", "v1")
    swapper = start_swapper()
    expect greet("ann", loaded_of(["hero; {gold}; v1"])).is_empty()
    expect swapper.stdout().ends_with("{left_alone}\n")
  })
}

// Each writes a module's file with this script, or else removes it.
type FileChanges = List<(Name, ShortScript?)> where it.size <= 4

test "whatever a folder has held, a session is changed only if it has held one of its modules" (
  modules: Set<Name>,
  before_connecting: FileChanges,
  after_connecting: FileChanges,
) with scenarios {
  with_machine(() => {
    swapper = start_swapper()
    old_versions = ["a; v0", "b; v0", "c; v0"]
    var present = Set<Name>(), has_had_file = false
    for at, (name, script) in before_connecting + after_connecting {
      if at == before_connecting.size {
        _ = greet("ann", loaded_of(modules.map(module => old_versions[Int(module)])))
      }

      if script is some(written) {
        save(name.name, "", written.name)
        present.add(name)
        if modules.has(name) { has_had_file = true }
      } else if present.swap_remove(name) {
        delete(name.name)
      }

      wait(1s)
      if at >= before_connecting.size and not modules.is_empty() and not has_had_file {
        expect hear("ann").is_empty() and tell("ann", :paused) == [:resume]
      }
    }

    // No file has the script v0, so a session that's served has something to catch up on.
    if after_connecting.is_empty() { return }
    wait(5s)
    is_served = if modules.is_empty() { not present.is_empty() } else { has_had_file }
    expect tell("ann", :paused).any(message => message is :apply(_)) == is_served
    if modules.is_empty() { expect not swapper.stdout().contains(left_alone) }
  })
}
