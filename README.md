# Live Script Swapper

The swapper lets a game scripter see an edit without losing their place in a playtest. It watches a folder of script modules, runs your compiler on each save, and pushes the new code into every game that's connected. It waits for a safe pause in each game, keeps the game's values wherever it can, and reports each outcome. Its reports call a connected game a *session*.

## Try it
Build the swapper, and start it on the demo's folder and toy compiler:

    stet build -o tmp/swapper
    tmp/swapper watch demo/modules --compiler demo/compile.sh --listen 127.0.0.1:7340

In another terminal, start a stand-in game. You can start as many as you like.

    tmp/swapper play ann --connect 127.0.0.1:7340

Type `set player.hp 62.50` into the game. Then change `jump 2` to `jump 3` in demo/modules/player.module, and save it. The swapper prints:

    build: compiled enemy, player
    session ann: code swap of player: waiting for a safe pause
    session ann: code swap of player: done
    session ann: resumed

The game shows that player now runs `jump 3`, and that hp is still 62.50. Next, make these edits to the same file, in order:

| Edit | What happens |
|-|-|
| Change `hp: float` to `hp: int`. | This needs a state conversion. It fails in ann's game, since 62.50 isn't an int, so she plays on with her old code. It works in a game whose hp is a whole number. |
| Change that back, and change `Vec2 = 0 0` to `Vec3 = 0 0 0`. | This needs a restart. position takes its new initial value, and hp is still 62.50. |
| Change `jump 3` to `jump (`. | The compile fails. player and enemy import each other, so both are left alone, but edits to music still arrive. |

The stand-in game also takes commands. `show` prints its state, `busy` keeps it from pausing until you type `free`, and `leave` disconnects it until you type `return`. To connect a real game, see PROTOCOL.md. `tmp/swapper watch --help` lists the options, and NOTES.md has the finer rules.

## Modules
A module is a file NAME.module, with its declarations above a line of `---` and its script below.

    # A comment.
    import enemy
    state hp: float = 100
    state name: text = "Ann"
    state position: Vec2 = 0 0
    ---
    jump 2

The built-in types are `int`, `float`, `bool` and `text`. Any other name is one of the game's own types, so rejecting a mistyped one such as `flaot` is your compiler's job. If it doesn't, the edit is a restart and the field takes its initial value, unless `--protect` holds it back. The compiler is run as `PROGRAM FILE`, and has to print the module's code and exit with 0. It mustn't write to a module's file, which counts as a save. If it leaves a process running that holds its output open, it fails at `--compile-timeout`.

| If an edit | It's a |
|-|-|
| leaves every field's name and type alone | code swap |
| adds or removes a field, carries a value, or changes one built-in type to another | state conversion |
| changes a field to or from one of the game's own types, even by a `carry` line | restart |

## Groups and timing
Modules that are joined by imports, in either direction, form a group. A group is updated as one, and its failure doesn't stop any other from being updated.

A slow compile doesn't hold up other groups either. Once a group's compiles have ended and the folder has been quiet for `--settle`, its outcome goes to sessions within a second. A module that's still compiling only holds back its own group, and a save only stops the compiles of the modules that were saved and of those that import them. At most `--jobs` compilers run at once, so an edit may wait for a free one. A save whose compiles all end within half a second takes one pause. Writes to the folder's other files aren't saves, though reading past hundreds of thousands a second can add a second or so to an edit.

Once a save has been noticed, no new pause goes by the files from before it. A game that pauses before the save's outcome is ready is resumed at once, with no change to any group, and is asked again when there's work. A pause that had already begun may finish.

## Connecting games
A game that returns goes straight to the newest code, from whatever it has loaded.

If a session connects with modules loaded, and none of them has had a file in the folder since this swapper started, it's left alone, in case that's the wrong folder. It stays connected, and catches up once one of them has a file. This can't spot every wrong folder: one shared name is enough to pass, and the session's other modules are then unloaded.

Games don't sign in, so anyone who can reach the address can fetch your compiled scripts. Listen on 127.0.0.1 unless you trust the network.

## Carrying a value
A `carry` line among a module's declarations keeps a value through a rename or a move. Games never see these lines.

| The line | Fills |
|-|-|
| `carry coins from gold` | coins, from a field of the same module |
| `carry coins from player.gold` | coins, from a field of another |
| `carry * from hero` | each declared field, from hero's field of that name if it has one |

A line applies to a session that has its source, and doesn't yet have its field (or, for `*`, its module). Otherwise it does nothing, so leave it in for sessions that return late. For each field, the first line that applies wins. Sources are what the session had when it paused, so lines don't chain, and the source's file needn't exist. A source that's still declared keeps its value too.

**The line has to be there before the new field or module first reaches a session.** Added even a moment later, it does nothing for that session, which already has the field with its initial value. That's so with `--protect` too. So save a renamed field together with its line, and put `carry * from hero` in hero's file before you rename the file.

The value is exact if the two types are the same, and converted if both are built in. Otherwise the field takes its initial value, in a restart. A line that applies joins its two modules in one group for that session, even while its own module is compiling or has failed.

A line of the wrong form, or a `carry` to a field that isn't declared, fails its module. An unknown source doesn't, so `carry coins from glod` just does nothing.

## Losing a value
A value is lost if its field is removed or goes back to an initial value, and no line carries it. The update is then followed by a report such as `session ann: lost player.gold, player.hp`.

With `watch --protect`, that group is left alone instead, and the report says which values would be lost. Other groups and sessions go ahead. To allow a loss, add `drop gold`, `drop player.gold` or `drop hero.*` to any module that compiles. A `drop` only gives permission. It removes nothing and doesn't rescue a failed conversion, and the loss is still reported.

**While any module's declarations can't be read in full, losses are held back in the same way, even without `--protect`.** That's so if they have a mistake or no `---`, or the file can't be read, since a `carry` line may be hidden there. A `drop` line still allows a loss, and groups that lose nothing go ahead. The report names the first such module, by bytes:

    session ann: hero left alone, because hero.gold would be lost while player's declarations can't be read

The hold ends once they're all mended or deleted, and whatever no line carries is then lost. A failed script or a missing import doesn't start it. Nor does a mistake that can be read, such as `carry coins from glod`, or a file that you haven't saved yet. Only `--protect` keeps a value through those.

## Starting a value afresh
A value that doesn't fit its new built-in type, such as 62.5 for an int, fails its session's conversion. With `watch --reset-unfit`, the field takes its new initial value instead, in that session alone. Nothing is rounded, that doesn't make the update a restart, and any other failure is still one. After `done`, each such field has a report:

    session ann: player.hp starts afresh, because "62.5" can't go from float to int
    session ann: lost player.hp

The same goes for a field that a `carry` line fills, and later lines aren't tried. The value isn't lost if its source keeps it, or a line carries it to a field where it fits.

With `--protect` as well, or while any declarations can't be read, a reset that would lose a value still needs a `drop` line. The game is paused to read its values, and without the line its group is left alone.

## An interrupted update
An update is `interrupted` if the game answers late or wrongly, its connection closes or the swapper is stopped. If the patch may have reached the game by then, the reports that `done` would have had follow, in these words:

    session ann: player.hp may have started afresh, because "62.5" can't go from float to int
    session ann: may have lost player.gold, player.hp

## Limits
- An edit that the system doesn't report, such as one to the file behind a link, is seen within a second if it changes the file's size or time. If it keeps both, it's missed until the next build.
- Every save tries failed compiles again, so ones that hang can take every job. Your next edit then waits, for up to `--compile-timeout`.
- A field that the same save brought can be a `carry` line's source, if its module compiles sooner and so reaches the session first.
- Renaming a file changes what its older `carry` lines mean. After hero's file is renamed, its `carry coins from gold` needs `carry coins from hero.gold` beside it, for the sessions that still have hero's gold.
- A report shows U+FFFD in place of a direction mark and of some control characters, so a value that has one can't be copied back exactly.
- Reports that nobody reads within five seconds of stopping the swapper are dropped. That can happen if its output goes to a pager.

## What's proved
Stet proves the rules in this section for every input. A *build* is what the swapper made of the folder at one time, and a *patch* is the message that updates one group in one game.

As a scripter, you can rely on these:
- **An unchanged field keeps its exact value.** If its name and type are the same, the game either keeps its own value or gets back just what it saved. No `carry` line changes that.
- **A group is updated whole, or not at all.** One patch has all of the group's out-of-date modules. No module is updated while one that it imports, or that imports it, is left out of date. Imports count whether they're in the old code or the new.
- **A failure leaves the previous code.** No patch is sent for a group whose conversion has failed, or in which a module has failed or is still compiling.
- **Your game is only touched while it's paused.** The swapper only asks for state or sends a patch after the game has said that it's paused. It then tries to resume the game whatever goes wrong, unless the swapper crashes or is killed first.
- **You don't get a needless restart.** A patch is a restart exactly when one of its fields changes to or from one of the game's own types, in place or by a `carry` line.
- **A returning game catches up in one pause,** however old its code is. That's so if the folder is the right one, every module has compiled, nothing fails and `--protect` is off.
- **`--protect` loses no value unless a `drop` line names it,** in a module that has compiled, even with `--reset-unfit`. The same holds without `--protect` while any module's file can't be read or its declarations can't be parsed.
- **A carried value arrives.** The field gets what the game just saved for the first line that applies, exactly or converted, unless its type forces a restart or `--reset-unfit` starts it afresh. While the line applies, its source is only changed or removed by a patch that also brings the line's module up to date.
- **A value is only reset if you asked for that.** A field that goes from one built-in type to another only starts afresh with `--reset-unfit`, and only if the conversion refused its saved value. It then gets its new initial value. An int, a float or a bool that could be read always becomes text, exactly as it was written.
- **No value goes missing unnoticed.** A patch leaves each value alone, sends it back in some field, or counts it as lost. It counts just those that it discards without carrying them.
- **Each update that's tried gets a report,** whether it works or not. So does each field that starts afresh, once the game says that it has applied the patch or the update is interrupted with the patch on its way, unless the swapper crashes or is killed.
- **The wrong folder leaves your game alone.** If a game connects with modules loaded, it isn't asked to pause or sent a patch unless one of them is on the swapper's list of modules that have had a file.

Those rules stop at three places:
- They go by the build that a pause uses. It's only tested that this is never from before a save that had been noticed when the pause began.
- They go by the declarations that were parsed, and the messages that were read. Parsing and reading are only tested.
- It's only proved that a report is made. What it says, including any value in it, is only tested, and so is printing it.

These are proved too, about the work behind them:
- A build has a module for every file that was read, and no others. A module that has compiled has its file's declarations. One with a mistake in them has failed, and keeps whichever `import` and `carry` lines were parsed, or just the `carry` lines if its name isn't allowed.
- Only what a compiler printed before exiting with 0 is taken for code, and code is only reused for a file that hasn't changed. Only so much of a compiler's output is read or reported, and NOTES.md gives those limits.
- A build only starts after a wait in which no save was seen, and only goes to games if the files are still the same after its compiles. So it only leaves out a module whose file was missing both before that wait and after it.
- Each save that's noticed cancels the compiles of the saved modules and of all that import them, directly or not. Their answers are thrown away, unless they're already in a build. A failed compile isn't tried again while an edit is waiting for a job.
- Each patch is worked out from a record of what the game has loaded. That starts as what the game says when it connects, and changes exactly when it says that it has applied a patch.
- A message that this program writes reads back as the same message.

## What's checked as it runs
A conversion never rounds a number. Each converted value is compared with what the game wrote, digit for digit, and is refused if they're different numbers. It's proved that no patch has a converted value that didn't pass this check. The check itself is only tested.

## What's only tested
Everything else is only tested, including these jobs:
- **Watching.** The swapper reads the folder, notices saves, and tells them from a file that was only opened or from writes to other files. It waits for `--settle`, and keeps the list of modules that have had a file.
- **Compiling.** An edit recompiles the modules that import it, and each answer goes to its own module. A save ends the compilers that it cancels and leaves the others running. A module never has two compiles at once, `--jobs` is obeyed, and a retry is told from an edit.
- **Pausing.** Outcomes reach games on time, and a quick save takes one pause. A game is asked to pause just when there's work, is asked to save each value that's needed, and gets the newest build.
- **Keeping things apart.** A group is no larger than it has to be. One that fails or is held back doesn't stop another, and no session holds up another.
- **Converting.** Values fit their new types as NOTES.md says. A saved value is read exactly as the game wrote it, or else its conversion fails, as it does for half of a surrogate pair. With `--reset-unfit`, a value that doesn't fit never fails a conversion, and a reset that was held back is tried again once it's allowed.
- **Talking to games and to you.** `--protect` and `--reset-unfit` get from the command line to the code that's proved. Lines are sent and received, and `lost`, `may have lost` and the other reports are made.

The tests run the whole program against a plain model (src/model.tests), and with simulated network faults. The scripts in test/ run the built program with 2,000 modules and 20 sessions, with games that stall or flood it, and with compilers that hang or flood it.

Three things are taken on trust:
- A real game keeps its own half of PROTOCOL.md.
- Its ints and floats have 64 bits. One with smaller numbers may round a converted value itself.
- An edit is either reported by the system, or changes its file's size or time. The compiler reads each file for itself, so if any other edit is made and undone during a compile, its code may be used.

## The code
| In src/ | What it has |
|-|-|
| main | The commands and their options |
| sources, values, states | Declarations, and converting values and state |
| folders, watcher | Noticing saves |
| units, builder, builds, latest | From a module's file to the build that sessions go by |
| progress, pool, compiler, batches | Running compiles, and deciding when their answers go to sessions |
| groups, plans, patches | From a build to what one session is sent |
| carries, misfits, losses, policies | Which values are carried, started afresh or lost, and whether a group may go ahead |
| connections, sessions, updates | One game's connection, its pauses, and one group's update in a pause |
| protocol, links | Talking to games |
| wording, reports | Talking to you |
| game, play | The stand-in game |

A module's own tests are in the .tests file beside it. The tests in src/scenes/ run the whole program on a simulated machine, with a file for each subject, and their shared helpers are in machine.tests, games.tests and phrases.tests. Before you commit, run `sh .ci/run`, which proves the claims and runs every test and script.
