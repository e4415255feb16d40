# Reviews

## 2027-01-07, at dcdba8a
I ran the built program against games written from PROTOCOL.md. I tried the demo, odd file names, links, pipes and a replaced folder, and compilers that hang, are missing or write beside their input. I compared 18,636 conversions under `--reset-unfit` with exact arithmetic. Forty random playtests mixed saves, undos, removals, slow and failing compiles, and busy and returning games, and none mixed versions or lost a value under `--protect`. 10,000 modules, 200 MB of code, 300 sessions and 1,200 silent connections each took a few seconds at most.

### Bug 1: a game that pauses just after a save gets the edit that the save corrected, and loses values
**Input.** Run `watch --settle 3s`. ann has player, with `state gold: int = 0` at 940, and leaves. Rename gold to coins, and wait for `build: compiled player`. Save the file again with `carry coins from gold` added. ann returns 2 seconds after that save.

**Right answer.** coins is 940. README.md only asks that the line be there before the field first reaches the session, and it was. Rule 11 in NOTES.md says so too, and so does "no outcome goes to sessions until it's quiet".

**What it did.** It sent ann the version without the line at once, and reported `session ann: lost player.gold`. A second later she was `up to date`, with coins at 0 for good. With the default `--settle`, that happens if she returns 50 ms after the save. At 300 ms she keeps her 940.

It's the same for a game that's busy, and then reaches its safe pause. gold was lost in each of these:
- Remove gold's line and let it build, then put it back. The game pauses 2 seconds into a `--settle` of 3.
- Delete player.module and let it build, then put it back. The game pauses before `--settle` is up, and player is unloaded though its file is there.
- It can outlast `--settle`. With the default, put the deleted file back with a mistake in its declarations, and in the same save give music a script that takes 3 seconds to compile. The game pauses 0.5 seconds later. player is unloaded, and is then reported as `left alone, because player didn't compile`.
- With `--protect` and the default `--settle`, remove gold, add a module that has `drop player.gold`, and let them build. Delete that module, in a save that gives music the slow script. The game pauses 0.5 seconds later, and loses gold though no file has a `drop` line (rule 10).

### Bug 2 (small): an edit behind a link is missed if it keeps the file's size and time
**Input.** x.module is a link to s/x, in the same folder, whose script is `v1`. Run `cp -p new s/x`, where new has `v2` and the same modification time, as files from a tool that fixes its timestamps do.

**Right answer.** Games get `v2`. NOTES.md says that an edit behind a link "is seen within a second".

**What it did.** It reported nothing for 10 seconds, and a game that connected then was sent `v1`. `v2` only arrived when another module was saved.

### For the owner to decide
README.md or NOTES.md allows each of these. I tried them, and each can hurt.
1. **A value can be reset or lost with no report of it.** With `--reset-unfit`, ann has hp at 62.5 and gold at 940, and one save makes hp an int and removes gold. Her game applies the patch but takes 11 seconds to answer. The reports are `interrupted, and will be checked when the session returns` and then `up to date`. Both values are gone, and neither is ever named. Ctrl-C during the patch does the same. Should `interrupted` say what the patch would reset and lose, as rule 14 suggests?
2. **A typo in a `carry` line loses what it was meant to keep.** Replace hero with player in one save, with `carry * form hero` or `carry * from hero # renamed`. player fails, but hero is unloaded and reported as lost, so mending the line brings nothing back. Should removals wait while a `carry` line can't be read?
3. **A wrong folder with one shared name still wipes the rest.** ann has player and music, and the folder has only a music.module. player is unloaded, even if that file isn't a valid module.
4. **Some text that a float holds exactly is reset.** The text `9223372036854775808` (2^63) starts afresh when its field becomes a float, though `4611686018427387904` (2^62) is converted. I only saw this with 17 or more digits. Is that "in doubt", or against rule 13?
5. **A game with 32-bit floats gets no warning.** The int 16777217 is sent as a float, which such a game would round.
