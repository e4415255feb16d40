"""A game for the Python scripts. It's written from PROTOCOL.md, and shares no code with the swapper."""
import base64
import json
import os
import socket
import subprocess
import time
from collections import namedtuple

PORT = int(os.environ["PORT"])

Patch = namedtuple("Patch", "action loaded")


class Game:
    """`patience` is how many seconds it waits for a pause to come and end."""

    def __init__(self, name, patience):
        self.name, self.patience = name, patience
        self.declarations, self.code, self.state = {}, {}, {}

    def connect(self):
        for _ in range(200):
            try:
                self.socket = socket.create_connection(("127.0.0.1", PORT), timeout=self.patience)
            except ConnectionRefusedError:
                time.sleep(0.05)
                continue
            self.lines = self.socket.makefile("rb")
            self.send(type="hello", name=self.name, modules=self.declarations)
            return
        raise TimeoutError("the swapper isn't listening")

    def leave(self):
        self.lines.close()
        self.socket.close()

    def send(self, **message):
        self.socket.sendall(json.dumps(message).encode() + b"\n")

    def take_one_pause(self):
        """Returns the patches of the next pause."""
        patches, deadline = [], time.monotonic() + self.patience
        while time.monotonic() < deadline:
            message = json.loads(self.lines.readline())
            if message["type"] == "pause":
                self.send(type="paused")
            elif message["type"] == "save":
                self.send(type="saved", state={name: self.state[name] for name in message["modules"]})
            elif message["type"] == "apply":
                self.apply(message)
                patches.append(Patch(message["action"], list(message["load"])))
                self.send(type="applied")
            elif message["type"] == "resume":
                return patches
        raise TimeoutError(f"{self.name} wasn't updated")

    def apply(self, patch):
        for name, load in patch["load"].items():
            self.declarations[name] = load["declaration"]
            self.code[name] = base64.b64decode(load["code"]).decode()
            if "state" in load:
                self.state[name] = load["state"]
        for name in patch["unload"]:
            del self.declarations[name], self.code[name], self.state[name]


def start_swapper(*options, stdout):
    """Watches ./modules, whose files are their own code."""
    command = ["watch", "modules", "--compiler", "cat", "--listen", f"127.0.0.1:{PORT}"]
    return subprocess.Popen([os.environ["PROGRAM"], *command, *options], stdout=stdout)
