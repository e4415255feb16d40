#!/usr/bin/env python3
"""Runs the built swapper with 2,000 modules and 20 sessions at once.

The games here are written from PROTOCOL.md, and share no code with the swapper. Nobody reads the
swapper's output until the end, which mustn't hold up any game.
"""
import base64
import json
import os
import socket
import subprocess
import time
from concurrent.futures import ThreadPoolExecutor

RING, ALONE, SESSIONS = 1500, 500, 20
PORT = int(os.environ["PORT"])


def save(name, imports, hp_type, script, carries=(), initial="1"):
    lines = [f"import {target}" for target in imports] + [f"carry {line}" for line in carries]
    lines += [f"state hp: {hp_type} = {initial}", 'state diary: text = ""', "---", script]
    with open(f"modules/{name}.module", "w") as file:
        file.write("\n".join(lines))


class Game:
    def __init__(self, name):
        self.name, self.declarations, self.code, self.state = name, {}, {}, {}

    def connect(self):
        for _ in range(200):
            try:
                self.socket = socket.create_connection(("127.0.0.1", PORT), timeout=60)
                break
            except ConnectionRefusedError:
                time.sleep(0.05)
        self.lines = self.socket.makefile("rb")
        self.send(type="hello", name=self.name, modules=self.declarations)

    def leave(self):
        self.lines.close()
        self.socket.close()

    def send(self, **message):
        self.socket.sendall(json.dumps(message).encode() + b"\n")

    def take_one_pause(self):
        """Returns the action of each patch in the next pause."""
        actions, deadline = [], time.monotonic() + 120
        while time.monotonic() < deadline:
            message = json.loads(self.lines.readline())
            if message["type"] == "pause":
                self.send(type="paused")
            elif message["type"] == "save":
                self.send(type="saved", state={name: self.state[name] for name in message["modules"]})
            elif message["type"] == "apply":
                for name, load in message["load"].items():
                    self.declarations[name] = load["declaration"]
                    self.code[name] = base64.b64decode(load["code"]).decode()
                    if "state" in load:
                        self.state[name] = load["state"]
                for name in message["unload"]:
                    del self.declarations[name], self.code[name], self.state[name]
                actions.append(message["action"])
                self.send(type="applied")
            elif message["type"] == "resume":
                return actions
        raise TimeoutError(f"{self.name} wasn't updated")


def take_first_load(game):
    """Groups go as they're ready, so this may take several pauses."""
    actions = []
    while len(game.code) < RING + ALONE:
        actions += game.take_one_pause()
    return actions


def take_renames(game):
    actions = []
    while any(name.startswith(("ring", "alone")) for name in game.code):
        actions += game.take_one_pause()
    return actions


def take_resets(game):
    actions = []
    while not all(code.endswith("v4") for code in game.code.values()):
        actions += game.take_one_pause()
    return actions


def expect_pause(title, games, actions, take=Game.take_one_pause):
    start = time.monotonic()
    with ThreadPoolExecutor(len(games)) as pool:
        assert list(pool.map(take, games)) == [actions] * len(games), title
    print(f"{title}: {time.monotonic() - start:.1f} s")


def diary(game):
    return f'{game.name} wrote "é\0\n\U0001f3ae" ' * 50_000


os.mkdir("modules")
for n in range(RING):
    save(f"ring{n}", [f"ring{(n + 1) % RING}"], "int", "v1")
for n in range(ALONE):
    save(f"alone{n}", [], "int", "v1")

command = ["watch", "modules", "--compiler", "cat", "--listen", f"127.0.0.1:{PORT}"]
swapper = subprocess.Popen([os.environ["PROGRAM"], *command, "--reply-timeout", "1m"], stdout=subprocess.PIPE)
try:
    games = [Game(f"game{n}") for n in range(SESSIONS)]
    for game in games:
        game.connect()
    expect_pause("the first load", games, ["swap"] * (ALONE + 1), take_first_load)

    for n, game in enumerate(games):
        game.state["ring7"] = {"hp": str(n), "diary": diary(game)}
    absent, *present = games
    absent.leave()

    save("alone3", [], "int", "v2")
    expect_pause("one swap", present, ["swap"])
    save("ring7", ["ring8"], "float", "v2")
    expect_pause("a conversion that recompiles the ring", present, ["convert"])
    absent.connect()
    expect_pause("catching up", [absent], ["swap", "convert"])  # That's alone3, and then the ring.

    for n, game in enumerate(games):
        assert len(game.code) == RING + ALONE
        assert {name for name, code in game.code.items() if code.endswith("v2")} == {"ring7", "alone3"}
        assert game.state["ring7"] == {"hp": str(n), "diary": diary(game)}

    swapper.terminate()
    log = swapper.communicate(timeout=30)[0].decode()
    assert log.count(": done\n") == SESSIONS * (ALONE + 3)

    # Every module is renamed. --protect keeps the old ones until their new files are there.
    swapper = subprocess.Popen([os.environ["PROGRAM"], *command, "--reply-timeout", "1m", "--protect"], stdout=subprocess.PIPE)
    for game in games:
        game.leave()
        game.connect()
        for name, state in game.state.items():
            state["diary"] += f"{game.name} in {name}"
    expected = [{f"new_{name}": state for name, state in game.state.items()} for game in games]
    while b"up to date" not in swapper.stdout.readline():
        assert swapper.poll() is None

    for file in os.listdir("modules"):
        os.remove(f"modules/{file}")
    while b"would be lost" not in swapper.stdout.readline():
        assert swapper.poll() is None
    for n in range(RING):
        save(f"new_ring{n}", [f"new_ring{(n + 1) % RING}"], "float", "v3", [f"* from ring{n}"])
    for n in range(ALONE):
        save(f"new_alone{n}", [], "int", "v3", [f"hp from alone{n}.hp", f"diary from alone{n}.diary"])
    expect_pause("renaming every module", games, ["convert"] * (ALONE + 1), take_renames)
    assert [game.state for game in games] == expected

    swapper.terminate()
    assert ": lost " not in swapper.communicate(timeout=30)[0].decode()

    # Every hp becomes a bool, which only the first game's values fit.
    swapper = subprocess.Popen([os.environ["PROGRAM"], *command, "--reply-timeout", "1m", "--reset-unfit"], stdout=subprocess.PIPE)
    for n, game in enumerate(games):
        game.leave()
        game.connect()
        for state in game.state.values():
            state["hp"] = str(n + 1)
    expected = [
        {name: {**state, "hp": "false" if n else "true"} for name, state in game.state.items()}
        for n, game in enumerate(games)
    ]
    while b"up to date" not in swapper.stdout.readline():
        assert swapper.poll() is None

    for n in range(RING):
        save(f"new_ring{n}", [f"new_ring{(n + 1) % RING}"], "bool", "v4", initial="false")
    for n in range(ALONE):
        save(f"new_alone{n}", [], "bool", "v4", initial="false")
    expect_pause("resetting every hp", games, ["convert"] * (ALONE + 1), take_resets)
    assert [game.state for game in games] == expected

    swapper.terminate()
    log = swapper.communicate(timeout=30)[0].decode()
    assert sorted(line for line in log.splitlines() if "afresh" in line) == sorted(
        f'session {game.name}: {name}.hp starts afresh, because "{n + 1}" '
        f"can't go from {'float' if 'ring' in name else 'int'} to bool"
        for n, game in enumerate(games) if n
        for name in game.state
    )
finally:
    swapper.kill()
