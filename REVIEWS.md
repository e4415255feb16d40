# Reviews

Bugs 1, 3 and 4 and gaps 1, 2 and 9 have since been fixed. The other findings stand.

## 2027-01-07, at dcdba8a
I ran the built program against games written from PROTOCOL.md. I tried the demo, odd file names, links, pipes and a replaced folder, and compilers that hang, are missing or write beside their input. I compared 18,636 conversions under `--reset-unfit` with exact arithmetic. Forty random playtests mixed saves, undos, removals, slow and failing compiles, and busy and returning games, and none mixed versions or lost a value under `--protect`. 10,000 modules, 200 MB of code, 300 sessions and 1,200 silent connections each took a few seconds at most.

### Bug 1: a game that pauses just after a save gets the edit that the save corrected, and loses values
**Input.** Run `watch --settle 3s`. ann has player, with `state gold: int = 0` at 940, and leaves. Rename gold to coins, and wait for `build: compiled player`. Save the file again with `carry coins from gold` added. ann returns 2 seconds after that save.

**Right answer.** coins is 940. README.md only asks that the line be there before the field first reaches the session, and it was. Rule 11 in NOTES.md says so too, and so does "no outcome goes to sessions until it's quiet".

**What it did.** It sent ann the version without the line at once, and reported `session ann: lost player.gold`. A second later she was `up to date`, with coins at 0 for good. With the default `--settle`, that happens if she returns 50 ms after the save. At 300 ms she keeps her 940.

It's the same for a game that's busy, and then reaches its safe pause. gold was lost in each of these:
- Remove gold's line and let it build, then put it back. The game pauses 2 seconds into a `--settle` of 3.
- Delete player.module and let it build, then put it back. The game pauses before `--settle` is up, and player is unloaded though its file is there.
- It can outlast `--settle`. With the default, put the deleted file back with a mistake in its declarations, and in the same save give music a script that takes 3 seconds to compile. The game pauses 0.5 seconds later. player is unloaded, and is then reported as `left alone, because player didn't compile`.
- With `--protect` and the default `--settle`, remove gold, add a module that has `drop player.gold`, and let them build. Delete that module, in a save that gives music the slow script. The game pauses 0.5 seconds later, and loses gold though no file has a `drop` line (rule 10).

### Bug 2 (small): an edit behind a link is missed if it keeps the file's size and time
**Input.** x.module is a link to s/x, in the same folder, whose script is `v1`. Run `cp -p new s/x`, where new has `v2` and the same modification time, as files from a tool that fixes its timestamps do.

**Right answer.** Games get `v2`. NOTES.md says that an edit behind a link "is seen within a second".

**What it did.** It reported nothing for 10 seconds, and a game that connected then was sent `v1`. `v2` only arrived when another module was saved.

### For the owner to decide
README.md or NOTES.md allows each of these. I tried them, and each can hurt.
1. **A value can be reset or lost with no report of it.** With `--reset-unfit`, ann has hp at 62.5 and gold at 940, and one save makes hp an int and removes gold. Her game applies the patch but takes 11 seconds to answer. The reports are `interrupted, and will be checked when the session returns` and then `up to date`. Both values are gone, and neither is ever named. Ctrl-C during the patch does the same. Should `interrupted` say what the patch would reset and lose, as rule 14 suggests?
2. **A typo in a `carry` line loses what it was meant to keep.** Replace hero with player in one save, with `carry * form hero` or `carry * from hero # renamed`. player fails, but hero is unloaded and reported as lost, so mending the line brings nothing back. Should removals wait while a `carry` line can't be read?
3. **A wrong folder with one shared name still wipes the rest.** ann has player and music, and the folder has only a music.module. player is unloaded, even if that file isn't a valid module.
4. **Some text that a float holds exactly is reset.** The text `9223372036854775808` (2^63) starts afresh when its field becomes a float, though `4611686018427387904` (2^62) is converted. I only saw this with 17 or more digits. Is that "in doubt", or against rule 13?
5. **A game with 32-bit floats gets no warning.** The int 16777217 is sent as a float, which such a game would round.

## 2027-01-07, a second look, at a3aa85e
The code hasn't changed, so I looked where the review above didn't, and my numbers go on from its own. I ran the built program against games written from PROTOCOL.md, and against `play`. These showed no bug:
- Converting, carrying and resetting the 10,000 fields of one module, a 20 MB value, and numbers with huge exponents or a million digits.
- A folder with 50,000 other files, one whose only module keeps being removed and written again, odd paths to it, and the largest options.
- The compiler's environment, and a child of it that ignores SIGTERM.
- `nohup`, suspending or stopping the swapper during a patch, and killing and restarting it while a game is busy.
- Odd but valid JSON, a key that's saved twice, a game that quits straight after `applied`, and 3,000 `set` commands typed into `play` during 50 conversions.

### Bug 3: a half-written file loses the value that it was to carry
**Input.** ann has player, with `state gold: int = 0` at 940, and bag, which has no fields. A tool moves gold to bag. It saves player without gold, opens bag.module, and writes `state gold: int = 0`. Half a second later it writes `carry gold from player.gold` and `---`, and closes the file.

**Right answer.** bag's gold is 940. NOTES.md says that a file with no `---` is a failed module, "so one that's half written can't drop anyone's fields".

**What it did.** It reported `build: bag failed: the declarations have to end with a line of ---`, updated player all the same, and reported `session ann: lost player.gold`. bag then arrived with gold at 0. With `--protect`, she keeps her 940.

It also happens to a line that has already compiled. ann has hero, with gold at 940, and leaves. hero is renamed to player, with `carry * from hero`, and builds. A later save leaves player.module empty, and ann returns 1.5 seconds after that's reported. hero is unloaded, and once the file is whole again her gold is 0. It's the same if the file is saved as UTF-16, or replaced by a link out of the folder. This is close to gap 2, but nothing was mistyped.

### Bug 4 (small): no edit arrives while other files in the folder are written very fast
**Input.** The folder has a, b, c and music, with no imports. Run `watch --compile-timeout 12s`, with the default four jobs. Save a, b and c so that the compiler gets stuck writing a log beside its input, as `while :; do echo x; done > "$1.log"` does. Save music 1.5 seconds later.

**Right answer.** music arrives within about a second. A job is free (rule 9), and "only the folder's own `.module` files count".

**What it did.** music took 11.6 seconds in each of three runs, and arrived only when the others timed out. With three such writers that weren't compilers, four saves over 32 seconds brought no build and no report at all. It takes several hundred thousand writes a second: on four cores, two writers delayed nothing, and nor did three that wrote in a subfolder or outside the folder.

### Bug 5 (small): a `starts afresh` report can give a value other than the one that was reset
**Input.** Run `watch --reset-unfit`. ann's score is a text, which her game saves as `"\u200e-5"`. That's -5 after a left-to-right mark, as it's formatted for Hebrew. score becomes an int.

**Right answer.** A report from which the value can be read back, as it can when it has a backslash. Rule 14 says "I'm told, with that value", and the report is its last copy.

**What it did.** It printed U+FFFD in the mark's place: `player.score starts afresh, because "�-5" can't go from text to int`. It does the same for U+007F, U+0085, U+200F and U+2028, so different values get the same report.

### For the owner to decide
I tried each of these, and each can hurt, though an owner could have wanted it.

6. **How fast a module compiles decides what a `carry` line does.** player has `state hp: float = 62.5`, and ghost has `state hp: int = 1` and `carry hp from player.hp`. A game with nothing loaded connects as the swapper starts, and gets both. But if ghost takes 2 seconds to compile, player arrives first and becomes a source, so ghost's conversion fails and the game is left without it. It can lose a value too. One save adds wallet, with coins, and renames player's gold to cash, with `carry cash from wallet.coins` and then `carry cash from gold`. cash is 940 if player compiles quickly, and 0, with gold lost, if it takes 2 seconds. Should a field count as a source for the save that brought it?
7. **Renaming a file as README.md advises breaks its older `carry` lines.** ann leaves, with hero's gold at 940. gold becomes coins, with `carry coins from gold`. `carry * from hero` is added, and the file is renamed to player. ann returns to coins at 0 and `lost hero.gold`, since the first line now means player.gold. Should README.md say to add `carry coins from hero.gold` as well?
8. **Retries of compiles that hang take every job, again and again.** With four modules that have timed out and `--compile-timeout 6s`, saves of an unrelated module took 0.8, 5.3, 0.8 and 5.3 seconds to arrive. The default limit would make every other wait nearly a minute. Should retries leave a job free?
9. **An infinite float is reset even when its field becomes a text.** With `--reset-unfit`, a float that the game saves as `inf` or `nan` starts afresh, though a text could hold either. PROTOCOL.md doesn't say how to save one.
10. **Stopping the swapper can drop the reports of finished updates.** Its output goes to a pipe that isn't being read, as to a pager, and one long compile error fills that. hp then starts afresh, and the swapper gets SIGINT. If the reader goes on 3 seconds later, it gets the reports. At 6 seconds, `starts afresh` and `lost` are gone, and standard error only says that a cleanup ran out of time. Should rule 14 name this limit?
