#!/usr/bin/env python3
"""fetch.py HOST:PORT FOLDER [KEY-STRENGTH ...]

Downloads a piano into FOLDER, keeping what's already there and intact. It reports the
given notes as played, and prints each change to what they would sound.
"""
import fcntl
import hashlib
import io
import os
import re
import socket
import stat
import sys
from collections import defaultdict, deque
from pathlib import Path

WINDOW = 8  # More pieces on their way fill a longer link, and fewer make steering quicker.
BLOCK_SIZE = 1 << 20  # How much of a file is read at a time.


class Prefix:
    """The size and the hash of a file's first bytes."""

    def __init__(self):
        self.size, self.hash = 0, hashlib.sha256()

    def followed_by(self, blocks):
        longer = Prefix()
        longer.size, longer.hash = self.size, self.hash.copy()
        for block in blocks:
            longer.size += len(block)
            longer.hash.update(block)
        return longer


def read_blocks(file, size):
    while block := file.read(min(size, BLOCK_SIZE)):
        size -= len(block)
        yield block


def stop_for_change(path):
    sys.exit(f"{path.name} went or changed during the download; run this again to mend it")


def is_plain_file(status):
    """Whether it's a file that has just this one name, so that writing to it changes no other."""
    return stat.S_ISREG(status.st_mode) and status.st_nlink == 1


def replace_link(path, size):
    """Puts a plain file in its place, with the first `size` bytes of what it led to."""
    with path.open("rb") if size else io.BytesIO() as target:
        path.unlink()
        with path.open("xb") as file:
            file.writelines(read_blocks(target, size))


def open_without_following(path, flags):
    return os.open(path, flags | os.O_NOFOLLOW, 0o666)


class Folder:
    """Holds the copy. Only one client uses it at a time, but other programs may change it."""

    def __init__(self, root):
        root.mkdir(parents=True, exist_ok=True)
        self.root = root
        # A lock on the folder itself leaves no file behind, and ends however this process does.
        self.lock = os.open(root, os.O_RDONLY)
        try:
            fcntl.flock(self.lock, fcntl.LOCK_EX | fcntl.LOCK_NB)
        except BlockingIOError:
            sys.exit("the folder is in use by another download")

    def path(self, note):
        if not os.path.samestat(self.root.stat(), os.fstat(self.lock)):
            sys.exit("the folder was replaced during the download")
        return self.root / "{}-{}.wav".format(*note)

    def size(self, note):
        """How much there is to read. A link may lead to anything, or to nothing."""
        path = self.path(note)
        return path.stat().st_size if os.path.isfile(path) and os.access(path, os.R_OK) else 0

    def read(self, note, start, end):
        path = self.path(note)
        with path.open("rb") as file:
            file.seek(start)
            yield from read_blocks(file, end - start)
            if file.tell() < end:
                stop_for_change(path)

    def write(self, note, offset, piece):
        """Keeps the file's first `offset` bytes, and puts the piece in place of the rest."""
        path = self.path(note)
        if self.size(note) < offset:
            stop_for_change(path)
        if os.path.lexists(path) and not is_plain_file(path.lstat()):
            replace_link(path, offset)
        # Another program may have made a link since that test.
        with open(path, "ab", opener=open_without_following) as file:
            if not is_plain_file(os.fstat(file.fileno())):
                stop_for_change(path)
            file.truncate(offset)
            file.write(piece)

    def check(self, note, whole):
        if self.size(note) == whole.size:
            found = Prefix().followed_by(self.read(note, 0, whole.size))
            if found.hash.digest() == whole.hash.digest():
                return
        stop_for_change(self.path(note))


def stop_for_damage():
    sys.exit("a line was damaged on the way; run this again to resume")


class Client:
    def __init__(self, address, folder, played):
        host, port = address.rsplit(":", 1)
        self.socket = socket.create_connection((host, int(port)), timeout=60)
        self.socket.setsockopt(socket.IPPROTO_TCP, socket.TCP_NODELAY, 1)
        self.input = self.socket.makefile("rb")
        self.folder = folder
        self.played = played
        self.piece_size = None
        self.sizes = {}  # The size of each note's recording.
        # For each note, what the server counts as sent, and as verified.
        self.sent = defaultdict(Prefix)
        self.verified = defaultdict(Prefix)
        # For each `ok` or `damaged` to come, the note and prefix that it's about, if any.
        self.unanswered = deque()
        self.received = 0

    def send(self, *words):
        self.socket.sendall(" ".join(map(str, words)).encode() + b"\n")

    def read_line(self):
        line = self.input.readline().decode(errors="replace")
        if not line.endswith("\n"):
            sys.exit("the connection closed; run this again to resume")
        if re.fullmatch(r"error [a-z_]+ [ -~]+\n", line):
            sys.exit(line.strip())
        if not re.fullmatch(r"[a-z]+( [0-9]{1,20})*\n", line):
            stop_for_damage()
        word, *rest = line.split()
        return word, tuple(map(int, rest))

    def report(self, note, prefix):
        self.sent[note] = prefix
        self.send("got", *note, prefix.size, prefix.hash.hexdigest())
        self.unanswered.append((note, prefix))

    def take_answer(self, word):
        if report := self.unanswered.popleft():
            note, prefix = report
            if word == "ok":
                self.verified[note] = prefix
            elif prefix.size <= self.verified[note].size + self.piece_size:
                # The server goes back for the first unverified piece, but not for those behind it.
                self.sent[note] = self.verified[note]

    def resume(self):
        self.send("hello")
        _, (*_, self.piece_size) = self.read_line()
        catalog = list(iter(self.read_line, ("ok", ())))
        for _, (key, strength, size, beginning) in catalog:
            self.sizes[key, strength] = size
            self.resume_file((key, strength), size, beginning)

    def resume_file(self, note, size, beginning):
        found = self.folder.size(note)
        held = size if found >= size else found - found % self.piece_size
        prefix = Prefix()
        # The beginning is reported by itself too, in case the tail is damaged.
        for end in sorted({min(beginning, held), held} - {0}):
            prefix = prefix.followed_by(self.folder.read(note, prefix.size, end))
            self.report(note, prefix)
            self.take_answer(self.read_line()[0])
        self.sent[note] = self.verified[note]

        # A symbolic link goes even if it's intact, since it may lead to a file that's yet to be mended.
        if found > size or self.folder.path(note).is_symlink():
            self.folder.write(note, self.verified[note].size, b"")

    def is_due(self, note, offset, size):
        """Whether that's the next piece of one of the recordings."""
        return (
            note in self.sizes
            and offset == self.sent[note].size
            and 0 < size == min(self.piece_size, self.sizes[note] - offset)
        )

    def store(self, note, offset, size):
        if not self.is_due(note, offset, size):
            stop_for_damage()
        piece = self.input.read(size)
        self.folder.write(note, offset, piece)
        self.received += size
        self.report(note, self.sent[note].followed_by([piece]))

    def download(self):
        for command in [("start",), *(("play", *note) for note in self.played)]:
            self.send(*command)
            self.unanswered.append(None)
        for _ in range(WINDOW):
            self.send("next")
        waits = 0  # Since the last piece.
        while True:
            match self.read_line():
                case "piece", (key, strength, offset, size):
                    self.store((key, strength), offset, size)
                    self.send("next")
                    waits = 0
                # Only the `next`s that went ahead of the last report can have to wait. After those,
                # the server is waiting to hear of a piece that never came under its own name.
                case "wait", () if waits < WINDOW - 1:
                    self.send("next")
                    waits += 1
                case "ok" | "damaged" as word, _ if self.unanswered:
                    self.take_answer(word)
                case "map", (key, strength, from_key, from_strength):
                    if (key, strength) in self.played:
                        self.show(f"{key}-{strength} plays {from_key}-{from_strength}")
                case "playable", ():
                    self.show("every note sounds")
                case "complete", () if self.is_all_verified():
                    return self.finish()
                case _:
                    stop_for_damage()

    def is_all_verified(self):
        return all(self.verified[note].size == size for note, size in self.sizes.items())

    def finish(self):
        """The server only knows that each file was right once, so this takes a last look."""
        for note in self.sizes:
            self.folder.check(note, self.verified[note])
        self.show("complete")

    def show(self, event):
        print(f"{self.received} bytes: {event}")


if len(sys.argv) < 3:
    sys.exit(__doc__)
played = [tuple(map(int, note.split("-"))) for note in sys.argv[3:]]
try:
    client = Client(sys.argv[1], Folder(Path(sys.argv[2])), played)
    client.resume()
    client.download()
except OSError as error:
    sys.exit(f"the download stopped: {error}")
