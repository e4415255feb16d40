# Live Script Swapper

Pushes edited scripts into several running games, so that you see an edit without losing your place in a playtest. It watches a folder of modules, runs your compiler, and compares the result with what each connected session has loaded. Then it waits for a safe pause in each game, updates it, and reports the outcome.

## Try it

    stet build -o tmp/swapper
    tmp/swapper watch demo/modules --compiler demo/compile.sh --listen 127.0.0.1:7340

In other terminals, start as many stand-in games as you like:

    tmp/swapper play ann --connect 127.0.0.1:7340

Type `set player.hp 62.50` into a game, and then edit demo/modules/player.module:

| Edit | What happens |
|-|-|
| `jump 2` to `jump 3` | A code swap. hp is still 62.50 |
| `hp: float` to `hp: int` | A state conversion. It fails in this game, which plays on with its old code, and works in the others. With `--reset-unfit`, this game's hp would start afresh instead |
| That back again, and `Vec2 = 0 0` to `Vec3 = 0 0 0` | A restart. position starts afresh, and hp is still 62.50 |
| `jump 3` to `jump (` | A failed compile. player and enemy are left alone, but edits to music still arrive |

A game also takes `show`, `busy` and `free` (no safe pause in between), and `leave` and `return`. To connect a real game, see PROTOCOL.md. `tmp/swapper watch --help` lists the options.

## Modules
A module is a file NAME.module, with its declarations above a line of `---` and its script below.

    # A comment.
    import enemy
    state hp: float = 100
    state name: text = "Ann"
    state position: Vec2 = 0 0
    ---
    jump 2

The built-in types are `int`, `float`, `bool` and `text`. Any other name is one of the game's own types, so rejecting a mistyped one such as `flaot` is your compiler's job. If it doesn't, the edit is a restart and the field starts afresh, unless `--protect` holds it back. The compiler is run as `PROGRAM FILE`, and has to print the module's code and exit with 0. It mustn't write to a module's file, which counts as a save. If it leaves a process running that holds its output open, it fails at `--compile-timeout`.

| If an edit | It's a |
|-|-|
| leaves every field's name and type alone | code swap |
| adds or removes a field, carries a value, or changes one built-in type to another | state conversion |
| changes a field to or from one of the game's own types, even by a `carry` line | restart |

Modules that are joined by imports, in either direction, form a group. A group is updated as one, and its failure doesn't stop any other from being updated.

Nor does a slow compile. Once a group's compiles have ended and the folder has been quiet for `--settle`, its outcome goes to sessions within a second. A module that's still compiling only holds back its own group, and a save only stops the compiles of the modules that were saved and of those that import them. At most `--jobs` compilers run at once, so an edit may wait for a free one. A save whose compiles all end within half a second takes one pause. Writes to the folder's other files aren't saves, though reading past hundreds of thousands a second can add a second or so to an edit.

Once a save has been noticed, no new pause goes by the files from before it. A game that pauses before the save's outcome is ready is resumed at once, with no change to any group, and is asked again when there's work. A pause that had already begun may finish.

If a session connects with modules loaded, and none of them has had a file in the folder since this swapper started, it's left alone, in case that's the wrong folder. It stays connected, and catches up once one of them has a file. This can't spot every wrong folder: one shared name is enough to pass, and the session's other modules are then unloaded.

Games don't sign in, so anyone who can reach the address can fetch your compiled scripts. Listen on 127.0.0.1 unless you trust the network.

## Carrying a value
A `carry` line among a module's declarations keeps a value through a rename or a move. Games never see these lines.

| The line | Fills |
|-|-|
| `carry coins from gold` | coins, from a field of the same module |
| `carry coins from player.gold` | coins, from a field of another |
| `carry * from hero` | each declared field, from hero's field of that name if it has one |

A line applies to a session that has its source, and doesn't yet have its field (or, for `*`, its module). Otherwise it does nothing, so leave it in for sessions that return late. For each field, the first line that applies wins. Sources are what the session had when it paused, so lines don't chain, and the source's file needn't exist. A source that's still declared keeps its value too.

**The line has to be there before the new field or module first reaches a session.** Added even a moment later, it does nothing for that session, which already has the field with its initial value. That's so with `--protect` too. So save a renamed field together with its line, and put `carry * from hero` in hero's file before you rename the file.

The value is exact if the two types are the same, and converted if both are built in. Otherwise the field starts afresh in a restart. A line that applies joins its two modules in one group for that session, even while its own module is compiling or has failed.

A line of the wrong form, or a `carry` to a field that isn't declared, fails its module. An unknown source doesn't, so `carry coins from glod` just does nothing.

## Losing a value
An update that removes or resets a field without carrying it is followed by a report such as `session ann: lost player.gold, player.hp`.

With `watch --protect`, that group is left alone instead, and the report says which values would be lost. Other groups and sessions go ahead. To allow a loss, add `drop gold`, `drop player.gold` or `drop hero.*` to any module that compiles. A `drop` only gives permission. It removes nothing and doesn't rescue a failed conversion, and the loss is still reported.

**While any module's declarations can't be read in full, losses are held back in the same way, even without `--protect`.** That's so if they have a mistake or no `---`, or the file can't be read, since a `carry` line may be hidden there. A `drop` line still allows a loss, and groups that lose nothing go ahead. The report names the first such module, by bytes:

    session ann: hero left alone, because hero.gold would be lost while player's declarations can't be read

The hold ends once they're all mended or deleted, and whatever no line carries is then lost. A failed script or a missing import doesn't start it. Nor does a mistake that can be read, such as `carry coins from glod`, or a file that you haven't saved yet. Only `--protect` keeps a value through those.

## Starting a value afresh
A value that doesn't fit its new built-in type, such as 62.5 for an int, fails its session's conversion. With `watch --reset-unfit`, the field takes its new initial value instead, in that session alone. Nothing is rounded, that doesn't make the update a restart, and any other failure is still one. After `done`, each such field has a report:

    session ann: player.hp starts afresh, because "62.5" can't go from float to int
    session ann: lost player.hp

The same goes for a field that a `carry` line fills, and later lines aren't tried. The value isn't lost if its source keeps it, or a line carries it to a field where it fits.

With `--protect` as well, or while any declarations can't be read, a reset that would lose a value still needs a `drop` line. The game is paused to read its values, and without the line its group is left alone.

## An interrupted update
An update is `interrupted` if the game answers late or wrongly, its connection closes or the swapper is stopped. If the patch may have reached the game by then, the reports that `done` would have had follow, in these words:

    session ann: player.hp may have started afresh, because "62.5" can't go from float to int
    session ann: may have lost player.gold, player.hp

## Limits
- An edit that the system doesn't report, such as one to the file behind a link, is seen within a second if it changes the file's size or time. If it keeps both, it's missed until the next build.
- Every save tries failed compiles again, so ones that hang can take every job. Your next edit then waits, for up to `--compile-timeout`.
- A field that the same save brought can be a `carry` line's source, if its module compiles sooner and so reaches the session first.
- Renaming a file changes what its older `carry` lines mean. After hero's file is renamed, its `carry coins from gold` needs `carry coins from hero.gold` beside it, for the sessions that still have hero's gold.
- A report shows U+FFFD in place of a direction mark and of some control characters, so a value that has one can't be copied back exactly.
- Reports that nobody reads within five seconds of stopping the swapper are dropped. That can happen if its output goes to a pager.

## What's proved
A *build* is what the swapper made of the folder at one time. A *patch* is the message that updates one group in one game.

Three limits apply to all of these rules:
- They go by the build that a pause uses. It's only tested that this is never from before a save that had been noticed when the pause began.
- They go by the declarations that were parsed and the messages that were read. Parsing and reading are only tested.
- For a report, it's only proved that one is made. What it says, including any value in it, is only tested, and so is printing it.

**Builds**
- A build has a module for every file that was read, even one that failed or is still compiling, and no others. One that has compiled has its file's declarations. One with a mistake in them has failed, and keeps whichever `import` and `carry` lines were parsed.
- Only what a compiler printed before exiting with 0 is taken for code, and code is only reused for a file that hasn't changed.
- Only so much of a compiler's output is read, or kept to report. The limits are set to 256 MiB for each stream and 64 KiB for a message.
- A build only starts after a wait in which no save was seen. It's only offered to sessions if the files, read again after its compiles, are still the same. So it only leaves out a module whose file was missing both before that wait and after it.
- Each save that's noticed cancels the compiles of the saved modules and of all that import them, directly or not. Their answers are thrown away, unless they're already in a build. Ending the compiler's process is only tested.
- A failed compile isn't tried again while an edit is waiting for a job. Telling the two apart is only tested.

**What a session has loaded**
- The swapper's record of it starts as what the game says when it connects. After that, it changes exactly when the game says that it has applied a patch. Each patch is worked out from that record.

**Patches**
- A patch has every out-of-date module of a group, and no import leads into or out of that group, in the old code or the new.
- However a pause ends, the record never has one module updated while another that it imports, or that imports it, is left out of date.
- One pause brings a session of any age up to the build, if every module has compiled, nothing fails and `--protect` is off.
- No patch is sent for a group in which a module has failed or is still compiling, or whose conversion has failed.
- A field whose name and type are unchanged keeps its value. Either the patch has exactly what the game just saved, or none of the module's fields has changed and its state is left alone.
- A patch is a restart exactly when one of its fields changes to or from one of the game's own types, in place or by a `carry` line.
- A message that this program writes reads back as the same message.

**Carried and lost values**
- A field that a `carry` line fills gets what the game just saved for the first line that applies, exactly or converted, unless its type or `--reset-unfit` makes it start afresh. That patch isn't a code swap. No line changes a field whose name and type are unchanged.
- While a `carry` line applies, its source is only changed or removed by a patch that also brings the line's module up to date.
- A patch leaves each value alone, sends it back in some field, or counts it as lost. It counts just the fields that are removed or reset without being carried. That the `lost` or `may have lost` report follows is only tested.
- With `--protect`, or while any of the build's files couldn't be read or parsed, no patch loses a value unless a `drop` line in a module that has compiled names it, even with `--reset-unfit`. That the other groups go ahead is only tested.

**Values that don't fit**
- A field that goes from one built-in type to another, in place or by a `carry` line, only starts afresh with `--reset-unfit`, and only if the conversion refused what the game just saved. It then gets its new initial value. Whatever was read for an int, a float or a bool fits a text, which gets exactly that. Half of a surrogate pair can't be read, so it still fails. Which other values are refused is only tested, and NOTES.md gives the rules.
- Once the game says that it has applied the patch, each such field gets a report. So it does if the update is interrupted once the patch is on its way, unless the swapper crashes or is killed.

**Pauses**
- The swapper only asks for state or sends a patch after the game has said that it's paused. It tries to resume the game after each pause that it has heard of, unless it crashes or is killed first.
- A session that connected with modules loaded isn't asked to pause or sent a patch, unless one of them is on the list of modules that have had a file. Keeping that list is only tested, and so is serving the other sessions.
- Each swap, conversion or restart that it tries is followed by a report, whether it works or not.

## What's checked as it runs
A conversion never rounds a number. Each converted value is compared with what the game wrote, digit for digit, and is refused if they're different numbers. It's proved that no patch has a converted value that didn't pass this check. The check itself is only tested.

## What's only tested
Besides what's named above:
- Noticing saves and telling them from a file that was only opened or from writes to other files, reading the folder, and that each compile's answer goes to its own module.
- That `--protect` and `--reset-unfit` get from the command line to the code that's proved.
- That the wait before a build lasts for `--settle`, and that an edit recompiles the modules that import it.
- When outcomes go to sessions, that a quick save takes one pause, that a save leaves other modules' compiles running, that a module never has two at once, and the `--jobs` limit.
- That a game is asked to pause when there's work and not otherwise, that it's asked to save each value that's needed, that its pause is used for the newest build, and that a group is no larger than it has to be.
- That one group's failure doesn't stop another, and that one session doesn't hold up another.
- That with `--reset-unfit` a value that doesn't fit never fails a conversion, and that a reset which was held back is tried again once it's allowed.
- That a saved value is read exactly as the game wrote it, or else its conversion fails.
- Sending and receiving lines, and the other reports.

The tests run the whole program against a plain model (src/model.tests) and with simulated network faults. Scripts run the built one with 2,000 modules and 20 sessions, renaming them all under `--protect` and resetting a field in each, with games that stall or flood it, and with compilers that flood it or its folder, hang, or open their input for writing.

Three things are taken on trust:
- A real game keeps its own half of PROTOCOL.md.
- Its ints and floats have 64 bits. One with smaller numbers may round a converted value itself.
- An edit is either reported by the system, or changes its file's size or time. The compiler reads each file for itself, so if any other edit is made and undone during a compile, its code may be used.

## The code
| In src/ | What it has |
|-|-|
| sources, values, states | Declarations, and converting values and state |
| watcher, builder, builds | From a saved file to a build |
| progress, pool, compiler, batches | Running compiles, and deciding when their answers go to sessions |
| groups, plans, patches | From a build to what one session is sent |
| carries, misfits, losses | Which values are carried, started afresh or lost, and which losses are held back |
| protocol, links, sessions, reports | Talking to games, and to you |
| game, play | The stand-in game |
