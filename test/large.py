#!/usr/bin/env python3
"""Runs the built swapper with 2,000 modules and 20 sessions at once.

Nobody reads the swapper's output until the end, which mustn't hold up any game.
"""
import os
import subprocess
import time
from concurrent.futures import ThreadPoolExecutor

from client import Game, start_swapper

RING, ALONE, SESSIONS = 1500, 500, 20


def save(name, imports, hp_type, script, carries=(), initial="1"):
    lines = [f"import {target}" for target in imports] + [f"carry {line}" for line in carries]
    lines += [f"state hp: {hp_type} = {initial}", 'state diary: text = ""', "---", script]
    with open(f"modules/{name}.module", "w") as file:
        file.write("\n".join(lines))


def expect_actions(title, games, actions, until=lambda game: True):
    """Each game takes one pause, or else as many as `until` needs, since groups go as they're ready."""

    def take_pauses(game):
        patches = game.take_one_pause()
        while not until(game):
            patches += game.take_one_pause()
        return [patch.action for patch in patches]

    start = time.monotonic()
    with ThreadPoolExecutor(len(games)) as pool:
        assert list(pool.map(take_pauses, games)) == [actions] * len(games), title
    print(f"{title}: {time.monotonic() - start:.1f} s")


def has_every_module(game):
    return len(game.code) >= RING + ALONE


def has_no_old_name(game):
    return not any(name.startswith(("ring", "alone")) for name in game.code)


def runs_only_v4(game):
    return all(code.endswith("v4") for code in game.code.values())


def diary(game):
    return f'{game.name} wrote "é\0\n\U0001f3ae" ' * 50_000


os.mkdir("modules")
for n in range(RING):
    save(f"ring{n}", [f"ring{(n + 1) % RING}"], "int", "v1")
for n in range(ALONE):
    save(f"alone{n}", [], "int", "v1")

swapper = start_swapper("--reply-timeout", "1m", stdout=subprocess.PIPE)
try:
    games = [Game(f"game{n}", patience=60) for n in range(SESSIONS)]
    for game in games:
        game.connect()
    expect_actions("the first load", games, ["swap"] * (ALONE + 1), until=has_every_module)

    for n, game in enumerate(games):
        game.state["ring7"] = {"hp": str(n), "diary": diary(game)}
    absent, *present = games
    absent.leave()

    save("alone3", [], "int", "v2")
    expect_actions("one swap", present, ["swap"])
    save("ring7", ["ring8"], "float", "v2")
    expect_actions("a conversion that recompiles the ring", present, ["convert"])
    absent.connect()
    expect_actions("catching up", [absent], ["swap", "convert"])  # That's alone3, and then the ring.

    for n, game in enumerate(games):
        assert len(game.code) == RING + ALONE
        assert {name for name, code in game.code.items() if code.endswith("v2")} == {"ring7", "alone3"}
        assert game.state["ring7"] == {"hp": str(n), "diary": diary(game)}

    swapper.terminate()
    log = swapper.communicate(timeout=30)[0].decode()
    assert log.count(": done\n") == SESSIONS * (ALONE + 3)

    # Every module is renamed. --protect keeps the old ones until their new files are there.
    swapper = start_swapper("--reply-timeout", "1m", "--protect", stdout=subprocess.PIPE)
    for game in games:
        game.leave()
        game.connect()
        for name, state in game.state.items():
            state["diary"] += f"{game.name} in {name}"
    expected = [{f"new_{name}": state for name, state in game.state.items()} for game in games]
    while b"up to date" not in swapper.stdout.readline():
        assert swapper.poll() is None

    for file in os.listdir("modules"):
        os.remove(f"modules/{file}")
    while b"would be lost" not in swapper.stdout.readline():
        assert swapper.poll() is None
    for n in range(RING):
        save(f"new_ring{n}", [f"new_ring{(n + 1) % RING}"], "float", "v3", [f"* from ring{n}"])
    for n in range(ALONE):
        save(f"new_alone{n}", [], "int", "v3", [f"hp from alone{n}.hp", f"diary from alone{n}.diary"])
    expect_actions("renaming every module", games, ["convert"] * (ALONE + 1), until=has_no_old_name)
    assert [game.state for game in games] == expected

    swapper.terminate()
    assert ": lost " not in swapper.communicate(timeout=30)[0].decode()

    # Every hp becomes a bool, which only the first game's values fit.
    swapper = start_swapper("--reply-timeout", "1m", "--reset-unfit", stdout=subprocess.PIPE)
    for n, game in enumerate(games):
        game.leave()
        game.connect()
        for state in game.state.values():
            state["hp"] = str(n + 1)
    expected = [
        {name: {**state, "hp": "false" if n else "true"} for name, state in game.state.items()}
        for n, game in enumerate(games)
    ]
    while b"up to date" not in swapper.stdout.readline():
        assert swapper.poll() is None

    for n in range(RING):
        save(f"new_ring{n}", [f"new_ring{(n + 1) % RING}"], "bool", "v4", initial="false")
    for n in range(ALONE):
        save(f"new_alone{n}", [], "bool", "v4", initial="false")
    expect_actions("resetting every hp", games, ["convert"] * (ALONE + 1), until=runs_only_v4)
    assert [game.state for game in games] == expected

    swapper.terminate()
    log = swapper.communicate(timeout=30)[0].decode()
    assert sorted(line for line in log.splitlines() if "afresh" in line) == sorted(
        f'session {game.name}: {name}.hp starts afresh, because "{n + 1}" '
        f"can't go from {'float' if 'ring' in name else 'int'} to bool"
        for n, game in enumerate(games) if n
        for name in game.state
    )
finally:
    swapper.kill()
