"""Runs the demo client against the built server, through a relay that can hold up or damage replies."""
import os
import shutil
import socket
import subprocess
import sys
import time
from collections import deque
from contextlib import ExitStack, contextmanager, suppress
from pathlib import Path

from server import PIANO, PORT

DEMO = Path(__file__).parent.parent / "demo"
COPY = Path("copy")
OUTSIDE = Path("outside")
WINDOW = 8  # How many `next`s the client keeps on their way.
PATIENCE = 45  # Seconds. A client that hangs mustn't be saved by its own timeout, which is 60.


@contextmanager
def running_client(port, folder, *played):
    command = [sys.executable, DEMO / "fetch.py", f"127.0.0.1:{port}", folder, *played]
    pipes = {"stdout": subprocess.PIPE, "stderr": subprocess.PIPE}
    with subprocess.Popen(command, text=True, **pipes) as client:
        try:
            yield client
        finally:
            client.kill()


def ending_of(client):
    """Returns "complete", or else the line that the client stopped with. It has to do one of them."""
    events, complaint = client.communicate(timeout=PATIENCE)
    if client.returncode == 0:
        assert events.endswith(" bytes: complete\n") and not complaint, (events, complaint)
        return "complete"
    assert client.returncode == 1 and "complete" not in events, (client.returncode, events)
    assert len(complaint.splitlines()) == 1, complaint
    return complaint


def fetch(folder=COPY, *played):
    """An undisturbed run."""
    with running_client(PORT, folder, *played) as client:
        return ending_of(client)


def unchanged(reply):
    return reply


def damaging_once(is_chosen, damage):
    """Damages the first `piece` line that's chosen. Both functions get it with its newline."""
    is_done = False

    def damage_reply(reply):
        nonlocal is_done
        end = reply.index(b"\n") + 1
        if is_done or not reply.startswith(b"piece") or not is_chosen(reply[:end]):
            return reply
        is_done = True
        return damage(reply[:end]) + reply[end:]

    return damage_reply


class Download(ExitStack):
    """A run that only gets on while one of its methods relays for it."""

    def __init__(self, folder=COPY, seconds=PATIENCE):
        super().__init__()
        with socket.create_server(("127.0.0.1", 0)) as listener:
            listener.settimeout(PATIENCE)
            self.client = self.enter_context(running_client(listener.getsockname()[1], folder))
            self.to_client, self.from_client = self.attach(listener.accept()[0])
        self.to_server, self.from_server = self.attach(socket.create_connection(("127.0.0.1", PORT)))
        self.commands = deque()  # Those that have been read, and not yet passed on.
        self.has_started = False
        self.verified = {}  # For each file's name, how many bytes the server has called intact.
        self.deadline = time.monotonic() + seconds

    def attach(self, connection):
        connection.settimeout(PATIENCE)
        connection.setsockopt(socket.IPPROTO_TCP, socket.TCP_NODELAY, 1)
        return self.enter_context(connection), self.enter_context(connection.makefile("rb"))

    def relay(self, damage=unchanged):
        """Passes on each command and then its whole reply, which it yields."""
        while command := self.commands.popleft() if self.commands else self.from_client.readline():
            assert time.monotonic() < self.deadline, "the client runs on"
            self.has_started |= command == b"start\n"
            self.to_server.sendall(command)
            reply = line = self.from_server.readline()
            if not reply:  # The server closes the connection after an `error`.
                return
            while line.startswith((b"piano", b"recording", b"map", b"playable")):
                line = self.from_server.readline()
                reply += line
            if line.startswith(b"piece"):
                reply += self.from_server.read(int(line.split()[-1]))
            if command.startswith(b"got") and line == b"ok\n":
                _, key, strength, size, _ = command.decode().split()
                self.verified[f"{key}-{strength}.wav"] = int(size)
            self.to_client.sendall(damage(reply))
            yield reply

    def hold_after(self, is_last):
        """Relays as far as a reply, and returns once the client can do no more without another."""
        for reply in self.relay():
            if is_last(reply):
                break
        while not self.commands or self.has_started and self.commands.count(b"next\n") < WINDOW:
            self.commands.append(self.from_client.readline())
            assert self.commands[-1], ending_of(self.client)

    def finish(self, damage=unchanged):
        with suppress(ConnectionError):  # The client leaves with replies still on their way.
            for _ in self.relay(damage):
                pass
        return ending_of(self.client)

    def expect_verified_intact(self):
        for name, size in self.verified.items():
            is_intact = (COPY / name).read_bytes()[:size] == (PIANO / name).read_bytes()[:size]
            assert is_intact, f"what was verified of {name} is spoiled"


def contents(folder):
    return {path.name: path.read_bytes() for path in folder.iterdir()}


def remove(folder):
    if folder.exists():
        shutil.rmtree(folder)


def flip_byte(path, offset):
    """Leaves the file's size and time as they were, so that only its bytes tell."""
    before = path.stat()
    data = bytearray(path.read_bytes())
    data[offset] ^= 1
    path.write_bytes(data)
    os.utime(path, ns=(before.st_atime_ns, before.st_mtime_ns))


def link(kind, path, target):
    """Puts a "hard" or a "symbolic" link in place of whatever is at the path."""
    path.unlink(missing_ok=True)
    {"hard": os.link, "symbolic": os.symlink}[kind](target.absolute(), path)


def expect_right_copy(ending):
    assert ending == "complete", ending
    wrong = {name for name, _ in contents(COPY).items() ^ contents(PIANO).items()}
    assert not wrong, f"complete, but wrong: {sorted(wrong)}"


def expect_right_copy_or_stop(ending, naming=""):
    if ending != "complete":
        assert naming in ending, ending
        ending = fetch()
    expect_right_copy(ending)
