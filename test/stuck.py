#!/usr/bin/env python3
"""Checks that games which misbehave on real sockets don't hold up one that plays fair."""
import json
import os
import socket
import subprocess
import threading
import time

PORT = int(os.environ["PORT"])

# The swapper would wait ten minutes for a stuck game, and the fair one only waits this long.
PATIENCE = 30


def save(name, script):
    with open(f"modules/{name}.module", "w") as file:
        file.write(f"---\n{script}")


def send(game, **message):
    game.sendall(json.dumps(message).encode() + b"\n")


def join(name):
    for _ in range(200):
        try:
            game = socket.create_connection(("127.0.0.1", PORT), timeout=PATIENCE)
        except ConnectionRefusedError:
            time.sleep(0.05)
            continue
        send(game, type="hello", name=name, modules={})
        return game
    raise TimeoutError("the swapper isn't listening")


def take_one_pause(game, lines):
    """Returns the modules that the next pause loads."""
    loaded, deadline = [], time.monotonic() + PATIENCE
    while time.monotonic() < deadline:
        message = json.loads(lines.readline())
        if message["type"] == "pause":
            send(game, type="paused")
        elif message["type"] == "apply":
            loaded += message["load"]
            send(game, type="applied")
        elif message["type"] == "resume":
            return loaded
    raise TimeoutError("the fair game wasn't updated")


def keep_doing(action):
    """Repeats the action in the background, until its connection ends."""

    def repeat():
        try:
            while action() != b"":
                pass
        except OSError:
            pass

    thread = threading.Thread(target=repeat, daemon=True)
    thread.start()
    return thread


os.mkdir("modules")
save("big", "x" * (16 << 20))  # This is more than a socket's buffers hold.
save("small", "v0")

command = ["watch", "modules", "--compiler", "cat", "--listen", f"127.0.0.1:{PORT}"]
swapper = subprocess.Popen([os.environ["PROGRAM"], *command, "--reply-timeout", "10m"], stdout=subprocess.DEVNULL)
try:
    fair = join("fair")
    lines = fair.makefile("rb")
    assert take_one_pause(fair, lines) == ["big", "small"]

    deaf = join("pauses, and then never reads its patch")
    send(deaf, type="paused")
    mumbling = join("never ends its line")
    mumbling.sendall(b'{"type":')
    idle = [join("never pauses") for _ in range(100)]

    restless = join("pauses over and over")
    take_one_pause(restless, restless.makefile("rb"))
    reader = keep_doing(lambda: restless.recv(1 << 16))
    keep_doing(lambda: restless.sendall(b'{"type":"paused"}\n' * 10_000))
    time.sleep(0.2)

    # The restless game never answers a patch, so an edit ends its session. These pauses come first.
    for _ in range(3):
        start = time.monotonic()
        send(fair, type="paused")
        assert take_one_pause(fair, lines) == []
        print(f"an empty pause: {time.monotonic() - start:.2f} s")
    assert reader.is_alive(), "the restless game was meant to be still at it"

    start = time.monotonic()
    save("small", "v1")
    assert take_one_pause(fair, lines) == ["small"]
    print(f"one swap: {time.monotonic() - start:.2f} s")
finally:
    swapper.kill()
