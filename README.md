# Live Script Swapper

Pushes edited scripts into several running games, so that you see an edit without losing your place in a playtest. It watches a folder of modules, runs your compiler, and compares the result with what each connected session has loaded. Then it waits for a safe pause in each game, updates it, and reports the outcome.

## Try it

    stet build -o tmp/swapper
    tmp/swapper watch demo/modules --compiler demo/compile.sh --listen 127.0.0.1:7340

In other terminals, start as many stand-in games as you like:

    tmp/swapper play ann --connect 127.0.0.1:7340

Type `set player.hp 62.50` into a game, and then edit demo/modules/player.module:

| Edit | What happens |
|-|-|
| `jump 2` to `jump 3` | A code swap. hp is still 62.50 |
| `hp: float` to `hp: int` | A state conversion. It fails in this game, which plays on with its old code, and works in the others |
| That back again, and `Vec2 = 0 0` to `Vec3 = 0 0 0` | A restart. position starts afresh, and hp is still 62.50 |
| `jump 3` to `jump (` | A failed compile. player and enemy are left alone, but edits to music still arrive |

A game also takes `show`, `busy` and `free` (no safe pause in between), and `leave` and `return`. To connect a real game, see PROTOCOL.md. `tmp/swapper watch --help` lists the options.

## Modules
A module is a file NAME.module, with its declarations above a line of `---` and its script below.

    # A comment.
    import enemy
    state hp: float = 100
    state name: text = "Ann"
    state position: Vec2 = 0 0
    ---
    jump 2

The built-in types are `int`, `float`, `bool` and `text`. Any other name is one of the game's own types. The compiler is run as `PROGRAM FILE`, and has to print the module's code and exit with 0.

| If an edit | It's a |
|-|-|
| leaves every field's name and type alone | code swap |
| adds or removes a field, or changes one built-in type to another | state conversion |
| changes a field to or from one of the game's own types | restart |

Modules that are joined by imports, in either direction, form a group. A group is updated as one, and doesn't hold up any other.

Games don't sign in, so anyone who can reach the address can fetch your compiled scripts. Listen on 127.0.0.1 unless you trust the network.

## What's proved
These are about what the swapper sends, given the declarations that it has read and its record of what a session has loaded.
- A patch has every out-of-date module of a group, and no import leads into or out of that group, in the old code or the new. A plan leaves out no module that's out of date.
- No patch is sent for a group in which a module is marked as failed, or whose conversion has failed.
- For a field whose name and type are unchanged, a patch either leaves its module's state alone or has exactly the value that the game just saved. It only leaves the state alone if all of the module's fields have the same names and types.
- The swapper only asks for state or sends a patch after its wait for a pause has succeeded, and it always ends that pause by trying to send `resume`, unless it crashes or is killed first.

## What's only tested
Reading declarations and messages, writing messages, deciding what to recompile, keeping the record of what a session has loaded, converting a value to another type, choosing between a conversion and a restart, and the reports. So is the fact that sessions catch up and don't hold each other up. The tests run the whole program with simulated network faults, and the built one with 2,000 modules and 20 sessions. A real game has to keep its own half of PROTOCOL.md.

## The code
| In src/ | What it has |
|-|-|
| sources, values, states | Declarations, and converting values and state |
| builds, builder, compiler, watcher | From a saved file to a build |
| groups, plans, patches | From a build to what one session is sent |
| protocol, links, sessions, reports | Talking to games, and to you |
| game, play | The stand-in game |
