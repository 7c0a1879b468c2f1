#!/usr/bin/env python3
"""Fills a server that has little memory. Every client that it lets in can then play every note,
hold every voice, and resume with the whole piano."""
import hashlib
import os
from pathlib import Path

from server import connect, serving, write_wav


def report(key, strength, held):
    return f"got {key} {strength} {len(held)} {hashlib.sha256(held).hexdigest()}\n"


def make_piano(folder, keys, strengths):
    """Returns the lines of a client that has all of it, and plays all of it. Partway through the
    first recording, every voice is held, cut and held again."""
    folder.mkdir()
    lines = []
    for key in range(keys):
        for strength in range(1, strengths + 1):
            path = folder / f"{key}-{strength}.wav"
            is_first = not lines
            write_wav(path, bytes(5000 if is_first else 100))
            if is_first:
                holds = "".join(f"hold {voice} 0 1 0 1 0\n" for voice in range(256))
                lines += [report(0, 1, path.read_bytes()[:4096]), holds, "time 99999\n", holds]
            lines.append(report(key, strength, path.read_bytes()) + f"play {key} {strength}\n")
    return "".join(lines).encode()


def send(client, lines):
    client.write(lines)
    client.flush()


def fill():
    crowd = []
    for _ in range(500):
        client = connect()
        send(client, b"play 0 1\n")
        if (line := client.readline()) != b"ok\n":
            break
        crowd.append(client)
    assert crowd and line.startswith(b"error full "), (len(crowd), line)
    return crowd


def check(keys, strengths):
    folder = Path(f"piano-{keys}-{strengths}")
    lines = make_piano(folder, keys, strengths)
    with serving("--piece-bytes=4096", piano=folder, env=os.environ | {"STET_MEMORY": "32M"}):
        for client in fill():
            send(client, lines + b"start\nnext\n")
            cuts = 0
            while (line := client.readline()) != b"complete\n":
                assert line, f"a client of {folder} was dropped"
                cuts += line.startswith(b"cut ")
            assert cuts == 256, cuts


# A client's tables grow in steps, so its memory for each note depends on how many there are.
for strengths in (1, 3, 6, 8, 10, 12, 16, 24, 48, 96):
    check(88, strengths)

# On the smallest piano, the voices are most of it.
check(1, 1)
