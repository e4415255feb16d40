# Connecting a game

A game opens a TCP connection to the swapper. Each message is one line of JSON, whose `type` says what it is. src/play.stet is a whole client, and test/client.py has a short one in Python.

| The swapper sends | The game does this | And answers |
|-|-|-|
| | Connects, and says what it has loaded | `hello` |
| `pause` | Plays on to its next safe point, however long that takes, and stops there | `paused` |
| `save` | Writes out the state of the named modules | `saved` or `rejected` |
| `apply` | Applies the whole patch, or none of it | `applied` or `rejected` |
| `resume` | Plays on | |
| `ping` | Nothing. One comes about every 10 seconds | |

A pause has an `apply` for each group of modules that can be updated, which may be none, and a `save` before each one that converts state. That may name any loaded module, even one that the patch unloads or doesn't change. A game may also send `paused` unasked, to have a failed update tried again. It should ignore a `pause` that comes while it's paused. If none of the modules in its `hello` has had a file in the swapper's folder, it isn't asked to pause, and `paused` only gets `resume`.

This is a conversion, with the game's lines marked `>`:

    > {"type":"hello","name":"ann","modules":{"player":{"version":"3bfc…","imports":[],"fields":{"hp":{"type":"int","initial":"100"}}}}}
      {"type":"pause"}
    > {"type":"paused"}
      {"type":"save","modules":["player"]}
    > {"type":"saved","state":{"player":{"hp":"62"}}}
      {"type":"apply","action":"convert","load":{"player":{"declaration":{"version":"fb04…","imports":[],"fields":{"hp":{"type":"float","initial":"100"}}},"code":"djI=","state":{"hp":"62"}}},"unload":[]}
    > {"type":"applied"}
      {"type":"resume"}

A refusal is `{"type":"rejected","reason":"…"}`.

## Patches
- `load` has the modules to add or replace, in no particular order, and `unload` names the ones to drop.
- Keep each `declaration`, and send it back in `hello`. A game that has nothing loaded sends `"modules":{}`.
- `code` is what the compiler printed, in base64.
- `state` replaces the module's whole state. If it's missing, keep the state that's there.
- Every value is a JSON string, so that no JSON library can round it. An int or a float is in decimal, a bool is `true` or `false`, and a value of one of your own types is whatever text you like. A number or a bool that's written another way, such as `inf`, can be kept or become text, but no other type. Each value has to be Unicode: if `saved` has half of a surrogate pair, such as a lone `\ud83d`, that conversion fails.
- `action` is `swap`, `convert` or `restart`. All three are applied in the same way. After a `restart`, begin the playtest again when you resume, keeping the values of the state fields.

## When things go wrong
- `hello`, `saved`, `applied` and `rejected` have to arrive within `--reply-timeout`. If one is late, unreadable (as when it isn't UTF-8), out of turn or over 256 MiB, the swapper ends any pause and closes the connection.
- **If the connection closes, resume.** Then connect again. The swapper remembers nothing about a session, so it doesn't matter whether it heard your last answer.
- If you hear nothing for 30 seconds, or only pings for 30 seconds of a pause, close the connection and do the same. Never resume by yourself and keep the connection, or a late patch could bring back old values.
