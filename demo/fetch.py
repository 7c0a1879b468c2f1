#!/usr/bin/env python3
"""fetch.py HOST:PORT FOLDER [KEY-STRENGTH ...]

Downloads a piano into FOLDER, keeping what's already there and intact. It reports the
given notes as played, and prints each change to what they would sound.
"""
import fcntl
import hashlib
import io
import os
import re
import socket
import stat
import sys
from collections import deque
from pathlib import Path

WINDOW = 8  # More pieces on their way fill a longer link, and fewer make steering quicker.
BLOCK_SIZE = 1 << 20  # How much of a file is read at a time.


class Prefix:
    """The size and the hash of a file's first bytes."""

    def __init__(self):
        self.size, self.hash = 0, hashlib.sha256()

    def followed_by(self, blocks):
        longer = Prefix()
        longer.size, longer.hash = self.size, self.hash.copy()
        for block in blocks:
            longer.size += len(block)
            longer.hash.update(block)
        return longer


def read_blocks(file, size):
    while block := file.read(min(size, BLOCK_SIZE)):
        size -= len(block)
        yield block


def stop_for_change(path):
    sys.exit(f"{path.name} went or changed during the download; run this again to mend it")


def is_plain_file(status):
    """Whether it's a file that has just this one name, so that writing to it changes no other."""
    return stat.S_ISREG(status.st_mode) and status.st_nlink == 1


def replace_link(path, size):
    """Puts a plain file in its place, with the first `size` bytes of what it led to."""
    with path.open("rb") if size else io.BytesIO() as target:
        path.unlink()
        with path.open("xb") as file:
            file.writelines(read_blocks(target, size))


def open_without_following(path, flags):
    return os.open(path, flags | os.O_NOFOLLOW, 0o666)


class Folder:
    """Holds the copy. Only one client uses it at a time, but other programs may change it."""

    def __init__(self, root):
        root.mkdir(parents=True, exist_ok=True)
        self.root = root
        # A lock on the folder itself leaves no file behind, and ends however this process does.
        self.lock = os.open(root, os.O_RDONLY)
        try:
            fcntl.flock(self.lock, fcntl.LOCK_EX | fcntl.LOCK_NB)
        except BlockingIOError:
            sys.exit("the folder is in use by another download")

    def path(self, note):
        if not os.path.samestat(self.root.stat(), os.fstat(self.lock)):
            sys.exit("the folder was replaced during the download")
        return self.root / "{}-{}.wav".format(*note)

    def size(self, note):
        """How much there is to read. A link may lead to anything, or to nothing."""
        path = self.path(note)
        return path.stat().st_size if os.path.isfile(path) and os.access(path, os.R_OK) else 0

    def read(self, note, start, end):
        path = self.path(note)
        with path.open("rb") as file:
            file.seek(start)
            yield from read_blocks(file, end - start)
            if file.tell() < end:
                stop_for_change(path)

    def open_plain(self, note, kept):
        """Opens a recording for appending, as a plain file that has at least its first `kept` bytes."""
        path = self.path(note)
        if self.size(note) < kept:
            stop_for_change(path)
        if os.path.lexists(path) and not is_plain_file(path.lstat()):
            replace_link(path, kept)
        # Another program may have made a link since that test.
        file = open(path, "ab", opener=open_without_following)
        if not is_plain_file(os.fstat(file.fileno())):
            file.close()
            stop_for_change(path)
        return file

    def keep_only(self, note, size):
        """Leaves a plain file with just the first `size` bytes of what was there."""
        with self.open_plain(note, size) as file:
            file.truncate(size)

    def write(self, note, offset, piece):
        """Keeps the file's first `offset` bytes, and puts the piece in place of the rest."""
        with self.open_plain(note, offset) as file:
            file.truncate(offset)
            file.write(piece)

    def check(self, note, whole):
        if self.size(note) == whole.size:
            found = Prefix().followed_by(self.read(note, 0, whole.size))
            if found.hash.digest() == whole.hash.digest():
                return
        stop_for_change(self.path(note))


class Progress:
    """Follows the server's two counts for one recording, so that the client knows which piece is due.

    `verified` is the last report that the server answered with `ok`. `sent` ends where the server's
    next piece will start. It grows with each piece, and returns to `verified` when the client has
    resumed, or when the first unverified piece is damaged.
    """

    def __init__(self, size, piece_size):
        self.size, self.piece_size = size, piece_size
        self.sent = self.verified = Prefix()

    def is_due(self, offset, size):
        return offset == self.sent.size and 0 < size == min(self.piece_size, self.size - offset)

    def add_piece(self, piece):
        self.sent = self.sent.followed_by([piece])

    def take_answer(self, report, word):
        if word == "ok":
            self.verified = report
        elif report.size <= self.verified.size + self.piece_size:
            # The server goes back for the first unverified piece, but not for those behind it.
            self.continue_from_verified()

    def continue_from_verified(self):
        self.sent = self.verified

    def is_complete(self):
        return self.verified.size == self.size


def stop_for_damage():
    sys.exit("a line was damaged on the way; run this again to resume")


class Client:
    def __init__(self, address, folder, played):
        host, port = address.rsplit(":", 1)
        self.socket = socket.create_connection((host, int(port)), timeout=60)
        self.socket.setsockopt(socket.IPPROTO_TCP, socket.TCP_NODELAY, 1)
        self.input = self.socket.makefile("rb")
        self.folder = folder
        self.played = played
        self.progress = {}  # By note.
        self.unanswered = deque()  # The note and prefix of each report that's on its way.
        self.received = 0

    def send(self, *words):
        self.socket.sendall(" ".join(map(str, words)).encode() + b"\n")

    def read_line(self):
        line = self.input.readline().decode(errors="replace")
        if not line.endswith("\n"):
            sys.exit("the connection closed; run this again to resume")
        if re.fullmatch(r"error [a-z_]+ [ -~]+\n", line):
            sys.exit(line.strip())
        if not re.fullmatch(r"[a-z]+( [0-9]{1,20})*\n", line):
            stop_for_damage()
        word, *rest = line.split()
        return word, tuple(map(int, rest))

    def report(self, note, prefix):
        self.send("got", *note, prefix.size, prefix.hash.hexdigest())
        self.unanswered.append((note, prefix))

    def take_answer(self, word):
        note, prefix = self.unanswered.popleft()
        self.progress[note].take_answer(prefix, word)

    def resume(self):
        self.send("hello")
        _, (*_, piece_size) = self.read_line()
        catalog = list(iter(self.read_line, ("ok", ())))
        for _, (key, strength, size, beginning) in catalog:
            self.progress[key, strength] = Progress(size, piece_size)
            self.resume_file((key, strength), beginning)

    def resume_file(self, note, beginning):
        progress = self.progress[note]
        found = self.folder.size(note)
        held = progress.size if found >= progress.size else found - found % progress.piece_size
        prefix = Prefix()
        # The beginning is reported by itself too, in case the tail is damaged.
        for end in sorted({min(beginning, held), held} - {0}):
            prefix = prefix.followed_by(self.folder.read(note, prefix.size, end))
            self.report(note, prefix)
            self.take_answer(self.read_line()[0])
        progress.continue_from_verified()

        # A symbolic link goes even if it's intact, since it may lead to a file that's yet to be mended.
        if found > progress.size or self.folder.path(note).is_symlink():
            self.folder.keep_only(note, progress.verified.size)

    def store(self, note, offset, size):
        progress = self.progress.get(note)
        if progress is None or not progress.is_due(offset, size):
            stop_for_damage()
        piece = self.input.read(size)
        self.folder.write(note, offset, piece)
        self.received += size
        progress.add_piece(piece)
        self.report(note, progress.sent)

    def download(self):
        self.send("start")
        for note in self.played:
            self.send("play", *note)
        for _ in range(WINDOW):
            self.send("next")
        opening_oks = 1 + len(self.played)  # Those for `start` and `play` come ahead of any report's.
        waits = 0  # Since the last piece.
        while True:
            match self.read_line():
                case "piece", (key, strength, offset, size):
                    self.store((key, strength), offset, size)
                    self.send("next")
                    waits = 0
                # Only the `next`s that went ahead of the last report can have to wait. After those,
                # the server is waiting to hear of a piece that never came under its own name.
                case "wait", () if waits < WINDOW - 1:
                    self.send("next")
                    waits += 1
                case "ok", () if opening_oks:
                    opening_oks -= 1
                case "ok" | "damaged" as word, _ if self.unanswered:
                    self.take_answer(word)
                case "map", (key, strength, from_key, from_strength):
                    if (key, strength) in self.played:
                        self.show(f"{key}-{strength} plays {from_key}-{from_strength}")
                case "playable", ():
                    self.show("every note sounds")
                case "complete", () if self.is_all_verified():
                    return self.finish()
                case _:
                    stop_for_damage()

    def is_all_verified(self):
        return all(progress.is_complete() for progress in self.progress.values())

    def finish(self):
        """The server only knows that each file was right once, so this takes a last look."""
        for note, progress in self.progress.items():
            self.folder.check(note, progress.verified)
        self.show("complete")

    def show(self, event):
        print(f"{self.received} bytes: {event}")


def main(arguments):
    if len(arguments) < 2:
        sys.exit(__doc__)
    address, folder, *notes = arguments
    played = [tuple(map(int, note.split("-"))) for note in notes]
    try:
        client = Client(address, Folder(Path(folder)), played)
        client.resume()
        client.download()
    except OSError as error:
        sys.exit(f"the download stopped: {error}")


if __name__ == "__main__":
    main(sys.argv[1:])
