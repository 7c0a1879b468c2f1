#!/usr/bin/env python3
"""fetch.py HOST:PORT FOLDER [KEY-STRENGTH ...]

Downloads a piano into FOLDER, keeping what's already there and intact. It reports the
given notes as played, and prints each change to what they would sound.
"""
import hashlib
import os
import socket
import sys
from pathlib import Path

WINDOW = 8  # More pieces on their way fill a longer link, and fewer make steering quicker.


class Client:
    def __init__(self, address, folder, played):
        host, port = address.rsplit(":", 1)
        self.socket = socket.create_connection((host, int(port)), timeout=60)
        self.socket.setsockopt(socket.IPPROTO_TCP, socket.TCP_NODELAY, 1)
        self.input = self.socket.makefile("rb")
        self.folder = folder
        self.played = played
        self.hashes = {}  # For each note, how many bytes have been hashed, and their hash.
        self.received = 0

    def send(self, *words):
        self.socket.sendall(" ".join(map(str, words)).encode() + b"\n")

    def read_line(self):
        line = self.input.readline().decode()
        if not line.endswith("\n"):
            sys.exit("the connection closed; run this again to resume")
        word, *rest = line.split()
        if word == "error":
            sys.exit(line.strip())
        return word, tuple(map(int, rest))

    def path(self, note):
        return self.folder / "{}-{}.wav".format(*note)

    def report(self, note, size):
        """Hashes what's on the disk, so that the server checks what a player would read."""
        hashed, digest = self.hashes.get(note, (0, hashlib.sha256()))
        if hashed >= size:  # The server has gone back over a damaged piece.
            hashed, digest = 0, hashlib.sha256()
        with self.path(note).open("rb") as file:
            file.seek(hashed)
            digest.update(file.read(size - hashed))
        self.hashes[note] = size, digest
        self.send("got", *note, size, digest.hexdigest())

    def resume(self):
        self.send("hello")
        _, (*_, piece_size) = self.read_line()
        catalog = list(iter(self.read_line, ("ok", ())))
        for _, (key, strength, size, beginning) in catalog:
            note = key, strength
            held = self.path(note).stat().st_size if self.path(note).exists() else 0
            if held > size:
                os.truncate(self.path(note), size)
            held = size if held >= size else held - held % piece_size
            # The beginning is reported by itself too, in case the tail is damaged.
            for prefix in sorted({min(beginning, held), held} - {0}):
                self.report(note, prefix)
                self.read_line()

    def store(self, note, offset, size):
        piece = self.input.read(size)
        with self.path(note).open("ab") as file:
            file.truncate(offset)
            file.write(piece)
        self.received += size
        self.report(note, offset + size)

    def download(self):
        self.send("start")
        for note in self.played:
            self.send("play", *note)
        for _ in range(WINDOW):
            self.send("next")
        while True:
            match self.read_line():
                case "piece", (key, strength, offset, size):
                    self.store((key, strength), offset, size)
                    self.send("next")
                case "wait", _:
                    self.send("next")
                case "map", numbers if numbers[:2] in self.played:
                    self.show("{}-{} plays {}-{}".format(*numbers))
                case "playable", _:
                    self.show("every note sounds")
                case "complete", _:
                    return self.show("complete")

    def show(self, event):
        print(f"{self.received} bytes: {event}")


if len(sys.argv) < 3:
    sys.exit(__doc__)
folder = Path(sys.argv[2])
folder.mkdir(parents=True, exist_ok=True)
client = Client(sys.argv[1], folder, [tuple(map(int, note.split("-"))) for note in sys.argv[3:]])
client.resume()
client.download()
