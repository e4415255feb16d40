#!/usr/bin/env python3
"""Checks that games which misbehave on real sockets don't hold up one that plays fair."""
import os
import subprocess
import threading
import time

from client import Game, start_swapper

# The swapper would wait ten minutes for a stuck game, and the fair one only waits this long.
PATIENCE = 30


def save(name, script):
    with open(f"modules/{name}.module", "w") as file:
        file.write(f"---\n{script}")


def join(name):
    game = Game(name, PATIENCE)
    game.connect()
    return game


def loaded_in_next_pause(game):
    return [name for patch in game.take_one_pause() for name in patch.loaded]


def keep_doing(action):
    """Repeats the action in the background, until its connection ends."""

    def repeat():
        try:
            while action() != b"":
                pass
        except OSError:
            pass

    thread = threading.Thread(target=repeat, daemon=True)
    thread.start()
    return thread


os.mkdir("modules")
save("big", "x" * (16 << 20))  # This is more than a socket's buffers hold.
save("small", "v0")

swapper = start_swapper("--reply-timeout", "10m", stdout=subprocess.DEVNULL)
try:
    fair = join("fair")
    assert loaded_in_next_pause(fair) == ["big", "small"]

    deaf = join("pauses, and then never reads its patch")
    deaf.send(type="paused")
    mumbling = join("never ends its line")
    mumbling.socket.sendall(b'{"type":')
    idle = [join("never pauses") for _ in range(100)]

    restless = join("pauses over and over")
    restless.take_one_pause()
    reader = keep_doing(lambda: restless.socket.recv(1 << 16))
    keep_doing(lambda: restless.socket.sendall(b'{"type":"paused"}\n' * 10_000))
    time.sleep(0.2)

    # The restless game never answers a patch, so an edit ends its session. These pauses come first.
    for _ in range(3):
        start = time.monotonic()
        fair.send(type="paused")
        assert loaded_in_next_pause(fair) == []
        print(f"an empty pause: {time.monotonic() - start:.2f} s")
    assert reader.is_alive(), "the restless game was meant to be still at it"

    start = time.monotonic()
    save("small", "v1")
    assert loaded_in_next_pause(fair) == ["small"]
    print(f"one swap: {time.monotonic() - start:.2f} s")
finally:
    swapper.kill()
