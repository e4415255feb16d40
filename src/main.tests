// A scene runs the real main on a simulated machine. These are about the commands themselves, and
// scenes/ has a file for each other subject.
import server/scenarios { becomes_true, run_command, start_command, wait }
import ./scenes/games { enter, start_game }
import ./scenes/machine { fake_compiler, printed, save, start_swapper }

pub fn with_machine(scene: fn()) {
  scenarios.run(
    main,
    autostart: false,
    files: [("mods/README", "")],
    other_programs: _ => fake_compiler(),
    scene,
  )
}

test "a missing folder and a bad option end the program" with scenarios {
  with_machine(() => {
    missing = run_command("watch nowhere --compiler cc --listen 127.0.0.1:7340")
    expect missing.exit_code == 1 and missing.stderr.contains("no such file or folder")
    expect run_command("watch mods").exit_code == 2
    expect run_command("watch mods --compiler cc --listen 127.0.0.1:7340 --jobs 0").exit_code == 2
  })
}

test "a stand-in game explains a wrong command, and ends with its input" with scenarios {
  with_machine(() => {
    save("a", "", "v1")
    swapper = start_swapper()
    ann = start_game("ann")
    expect enter(ann, "jump").starts_with("commands:")
    expect enter(ann, "set b.x 1") == "there's no module b"
    expect enter(ann, "set a.x 1") == "there's no field a.x"
    expect printed(swapper, () => ann.close_input())
      == ["session ann: disconnected, because it closed the connection"]
    expect ann.wait_for_exit(1s) == 0
  })
}

test "with port 0, it says which port the system chose" with scenarios {
  with_machine(() => {
    swapper = start_command("watch mods --compiler cc --listen 127.0.0.1:0")
    wait(1s)
    port = swapper.stdout().lines()[0].trim_prefix("watching mods, and listening on 127.0.0.1:")
    ann = start_command("play ann --connect 127.0.0.1:{port}")
    expect becomes_true(1s, () => ann.stdout().ends_with("\nconnected\n"))
  })
}
