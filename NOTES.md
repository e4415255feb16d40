# Notes

## Open questions about the spec
- **Which modules "import each other"?** It may mean only a cycle. We take the wider, safer reading: modules that are joined by imports in either direction, in the files or in what a session has loaded, form one *group*. Otherwise a library could be swapped under a caller that no longer compiles against it.
- **Does one failure hold back every module?** We say no. A failed compile or conversion leaves its whole group on the previous code, and unrelated groups still go ahead.
- **What forces a restart?** The spec doesn't say. Here it's a field whose type changes to or from one of the game's own types, since the swapper can't convert those. Any unknown name counts as one, so if the compiler accepts `hp: flaot`, every game restarts and hp is reset. Games could list their types instead.
- **Does a restart keep values?** The spec makes no exception for it, so unchanged fields keep their values through a restart too. It happens at the next safe pause, and nobody is asked first.
- **When has a conversion rounded a number?** The spec doesn't say, and a game's float may hold more or fewer digits than it writes. We go by the digits as written, and fail the conversion when in doubt. So the float 4.611686018427388e18 doesn't become an int, since it may stand for either of two. We also take a game's ints and floats to have 64 bits, and its floats to stand for their shortest digits. So the text 18446744073709552000 becomes a float, as 0.1 does, though text that's also an int has to be held exactly, which 33248859515096130 isn't. A game with 32-bit floats will itself round the int 16777217.
- **What does deleting a module's file do?** Sessions unload the module and lose its state, unless another module still imports it, which is an error. Nobody is asked first. Unloading could wait for a restart or a confirmation instead.
- **May a slow compile delay other groups?** It does now. A build reaches sessions only once all of its compiles have ended, and any save tries a failed compile again. So while one module hangs the compiler, every edit takes `--compile-timeout` to arrive. A save also throws away the whole build in progress, so nothing arrives while saves come faster than it can end. Building each group on its own would mend both.

## Rules that must always hold
1. Modules that import each other are swapped together or left alone.
2. A field whose name and type are unchanged keeps its exact value.
3. A failed compile or conversion leaves my session on its previous code.
4. My game is only changed during a pause that it said was safe, and it's always unpaused afterward.
5. When my session returns, it goes straight to the newest code, from whatever it really has loaded.
6. A session that's slow, stuck or broken doesn't hold up mine.
7. I'm told every outcome.
8. A swapper that has never seen any of my session's modules doesn't change my session. This comes before rule 5.

## Other rules
- Only the folder's own `.module` files count. Hidden files and subfolders are ignored, and a link that leaves the folder is a failed module. An edit that the system doesn't report, such as one to the file behind a link, is seen within a second when no build is running.
- Names of modules, fields and types have only ASCII letters, digits, `_` and `-`.
- A file with no `---` is a failed module, so one that's half written can't drop anyone's fields.
- A module with a mistake in its declarations stays in the group of each `import` line that can be read.
- Opening a file without changing its contents or its time isn't a save. Writing the same text again is, and so is changing its mode.
- A build, even the first, starts once the folder has been quiet for `--settle`, and starts again if anything is saved meanwhile. A file that's missing for longer than that counts as deleted.
- An edit recompiles its module and all that import it, directly or not. After changing the compiler, or any other file that it reads, restart the swapper.
- What a successful compile prints on standard error isn't shown.
- A compile fails if it prints more than 256 MiB on either stream. Only the first 64 KiB of a failed compile's message is shown.
- Any save tries failed compiles and conversions again. A session also tries again when it returns, or pauses unasked.
- A pause is used for the newest build. If that build has broken a group, the group stays as it is, even if an earlier good version never reached the session. A new session gets nothing of a broken group.
- A conversion never rounds a number: 2.0 becomes an int and 2.5 doesn't. false and true are 0 and 1. Text is read as a value of the new type would be. Every written digit counts, so the float 2.00000000000000000001 doesn't become an int, text with more digits than a 64-bit float holds doesn't become a float, and a whole number only goes between int and float if both hold it exactly.
- A renamed field or module is a removed one and a new one, so it starts from its initial values. Changing an initial value doesn't affect a session that has the field.
- If a game doesn't save a field that's needed, the conversion fails. So it does if any value that the game saves for it has half of a surrogate pair, as when a string is cut inside an emoji. An initial value can't have one either.
- Loading a new module is a code swap. Removing one is a state conversion if it had fields.
- A module has had a file in the folder if the swapper ever listed one for it, however briefly, and whether or not it compiled. A session is judged by the modules that it had when it connected.
- A session's name is only a label in the reports, and two sessions may share one.
- `watch` exits with 1 if it can't listen, loses its folder (as when the path comes to lead to another) or can't print its reports, and with 2 for a wrong command line. SIGINT, SIGTERM and SIGHUP resume any paused games first.
