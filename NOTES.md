# Notes

## Rules that must always hold
1. Modules that import each other are swapped together or left alone, and never as a mix of an older save and a newer one.
2. A field whose name and type are unchanged keeps its exact value, even through a restart, and whatever a `carry` or `drop` line says.
3. A failed compile or conversion leaves my session on its previous code.
4. My game is only changed during a pause that it said was safe, and it's always unpaused afterward.
5. When my session returns, it goes straight to the newest code, from whatever it really has loaded.
6. A session that's slow, stuck or broken doesn't hold up mine.
7. I'm told every outcome. That includes each field that a finished update has started afresh, with the value that didn't fit, and each value that an interrupted one may have lost or reset.
8. A swapper that has never seen any of my session's modules doesn't change my session. This comes before rule 5.
9. While a job is free, another group's compile doesn't hold up my edit.
10. With `--protect`, or while a module's declarations can't be read, no edit loses one of my values unless a `drop` line names it. This comes before rule 5, and before `--reset-unfit`.
11. While a `carry` line applies, its source is only removed by the patch that fills the new field.
12. A value is only reset with `--reset-unfit`, and never if it fits its new type. Without that option, one that doesn't fit fails its conversion.
13. My game is never changed by files older than the last save that was noticed before it paused.

## Other rules

### Files and declarations
- Only the folder's own `.module` files count. Hidden files and subfolders are ignored, and a link that leaves the folder is a failed module.
- Names of modules, fields and types have only ASCII letters, digits, `_` and `-`. A file whose name isn't allowed is a failed module, but it doesn't hold back losses (rule 10) if its declarations are sound.
- A file with no `---` is a failed module, and so is one with half of a surrogate pair in an initial value.
- A `carry` line may come before its field's `state` line. One to a field that isn't declared is only reported if the declarations have no other mistake, since that may be the field's own line.
- Opening a file without changing its contents or its time isn't a save. Writing the same text again is, and so is changing its mode. But if the system loses events, as when other files are written very fast, a module only counts as saved if its file has come, gone, or changed its size, time or contents.
- A build, even the first, starts once the folder has been quiet for `--settle`. A file that's missing for longer than that counts as deleted.
- Deleting a module's file makes sessions unload the module and lose the values that aren't carried, unless rule 10 holds it back. If another module still imports it, that one fails instead, and their group is left alone.

### Compiles
- An edit recompiles its module and all that import it, directly or not. After changing the compiler, or any other file that it reads, restart the swapper.
- The newest save's compiles get the next free jobs. A module's new compile waits for its stopped one to end.
- A save's outcomes wait up to 0.7 seconds for the rest of its compiles. Later ones go within 0.7 seconds of their own, so a long build may take several pauses.
- What a successful compile prints on standard error isn't shown. A failed one's message is what it printed there, or else on standard output.
- A compile fails if it prints more than 256 MiB on either stream. Only the first 64 KiB of a failed compile's message is shown.
- Any save tries again the compiles and conversions that have been reported as failed. Those compiles start last, unless the module or one that it imports has changed. A session also tries again when it returns, or pauses for any other reason.

### Groups and pauses
- An import joins two modules for a session even if it's only in the code that the session has loaded. A `carry` line that applies joins them even if an earlier line wins its field, or it's a `*` that finds no field to fill.
- A module with a mistake in its declarations stays in the group of each `import` line that can be read, and of each such `carry` line that applies. That includes a `carry` to a field that isn't declared, and one in a file whose name isn't allowed.
- A pause is used for the newest build. If a group there has a module that's broken or waiting for the compiler, the group stays as it is, even if an earlier good version never reached the session. A new session gets nothing of that group.
- Loading a new module is a code swap, unless a `carry` line fills one of its fields. Removing one is a state conversion if it had fields.

### Values
- A conversion never rounds a number: 2.0 becomes an int and 2.5 doesn't. false and true are 0 and 1. Text is read as a value of the new type would be. Every written digit counts, so the float 2.00000000000000000001 doesn't become an int, text with more digits than a 64-bit float holds doesn't become a float, and a whole number only goes between int and float if both hold it exactly.
- A float is taken to stand for its shortest digits. A conversion fails when in doubt, so the float 4.611686018427388e18 doesn't become an int, since it may stand for either of two. The text 18446744073709552000 becomes a float, as 0.1 does, but text that's also an int has to be held exactly, which 33248859515096130 isn't.
- A value that isn't of its old type, such as a float saved as `inf`, can become text but no other type.
- If a game doesn't save a field that's needed, the conversion fails. So it does if any value that the game saves for it has half of a surrogate pair, as when a string is cut inside an emoji.
- Without a `carry` line, a renamed field or module is a removed one and a new one, so it starts from its initial values. Changing an initial value doesn't affect a session that has the field.
- The first `carry` line that applies wins even if its value can't be carried or converted. A `*` line is passed over for a field that its source doesn't have. A session has a field if it has that name, of any type.
- `--reset-unfit` resets every value that a conversion refuses. That includes one that's in doubt, and one that isn't a value of its old type, such as an int that the game saved as 2.5.
- A value counts as lost even if it was still the initial one.
- A `drop` line doesn't count while its module is waiting for the compiler, or has failed. It does count if the module has compiled and is being held back.
- When rule 10 holds back a reset, the group's `left alone, because … would be lost` comes during the pause. It's tried again when a failed conversion would be, and as soon as a `drop` line for one of those fields counts. A loss that the declarations show is reported by itself, with no pause, and a failed conversion is reported in place of a reset's loss.

### Sessions and reports
- A session's name is only a label in the reports, and two sessions may share one.
- For rule 8, the swapper has seen a module if it ever listed a file for it, however briefly, and whether or not it compiled. Being named in a `carry` or `drop` line doesn't count.
- A save doesn't repeat a line of a session's plan as its compiles end. A group that has both a failed module and a waiting one gets a line for each reason.
- When a conversion fails because a carried value doesn't fit or wasn't saved, the report names its source. A `starts afresh` report names the field that the line fills, with the source's value and type.
- Lost fields are sorted by the bytes of `module.field`.
- A patch may have reached the game once the swapper has tried to send it, even if sending fails. The swapper doesn't say later whether it was applied.
- A message from a game that isn't UTF-8 ends its connection.
- `watch` exits with 1 if it can't listen, loses its folder (as when the path comes to lead to another) or can't print its reports, and with 2 for a wrong command line. SIGINT, SIGTERM and SIGHUP resume any paused games first.
