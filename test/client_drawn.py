#!/usr/bin/env python3
"""Disturbs the demo client in ways that are drawn at random, as it downloads a small piano. If it says
`complete`, the copy has to be right. If it stops, the next run has to mend it."""
import math
import os
import shutil
from contextlib import contextmanager
from itertools import count
from random import Random

from rig import (
    COPY, OUTSIDE, Download, contents, damaging_once, expect_right_copy,
    expect_right_copy_or_stop, fetch, flip_byte, link, remove,
)
from server import PIANO, serving, write_wav

RUNS = int(os.environ.get("RUNS", 100))
PIECE_SIZE = 100
NAMES = [f"{key}-{strength}.wav" for key in (60, 61, 62) for strength in (1, 2, 3)]


def make_piano(random):
    """Each recording has from one to five pieces, of which up to two are its beginning."""
    PIANO.mkdir()
    for index, name in enumerate(NAMES):
        write_wav(PIANO / name, random.randbytes(56 + 50 * index), bytes_per_second=200)


def change(path, random):
    size = path.stat().st_size
    random.choice([
        path.unlink,
        lambda: flip_byte(path, random.randrange(size)),
        lambda: os.truncate(path, random.randrange(size)),
        lambda: os.truncate(path, size + random.randint(1, 200)),
        lambda: shutil.copy(PIANO / random.choice(NAMES), path),
    ])()


def make_damaged_copy(folder, random):
    """Some of its files may be whole, but at least one is missing."""
    shutil.copytree(PIANO, folder)
    missing, *damaged = random.sample(NAMES, random.randint(1, len(NAMES)))
    (folder / missing).unlink()
    for name in damaged:
        change(folder / name, random)


def hold_anywhere(download, random):
    """That may be while it resumes, or when all that it lacks is `complete`."""
    replies, last = count(), random.randrange(30)
    download.hold_after(lambda reply: next(replies) == last or reply == b"wait\n")


def change_a_file(random):
    def damage_some_pieces(reply):
        is_damaged = reply.startswith(b"piece") and random.random() < 0.2
        return reply[:-1] + bytes([reply[-1] ^ is_damaged])

    make_damaged_copy(COPY, random)
    with Download() as download:
        hold_anywhere(download, random)
        path = random.choice([path for path in sorted(COPY.iterdir()) if path.stat().st_size])
        change(path, random)
        expect_right_copy_or_stop(download.finish(damage_some_pieces), naming=path.name)


def make_links(random):
    """They may lead to recordings inside or outside, to each other, to a folder or to nothing."""
    for name in random.sample(NAMES, random.randint(1, len(NAMES))):
        path, other = COPY / name, random.choice(NAMES)
        target = random.choice([COPY / other, COPY / other, OUTSIDE / other, OUTSIDE / name, OUTSIDE])
        if target.parent == COPY and os.path.lexists(path) and random.random() < 0.5:
            path.replace(target)  # So that it's the link that has the right recording.
        can_be_hard = target != path and os.path.isfile(target)
        link(random.choice(["hard", "symbolic"]) if can_be_hard else "symbolic", path, target)


@contextmanager
def watching_outside(random):
    make_damaged_copy(OUTSIDE, random)
    before = contents(OUTSIDE)
    yield
    assert contents(OUTSIDE) == before, "a file outside the folder was changed or made"


def start_with_links(random):
    make_damaged_copy(COPY, random)
    with watching_outside(random):
        make_links(random)
        expect_right_copy(fetch())


def link_on_the_way(random):
    make_damaged_copy(COPY, random)
    with watching_outside(random), Download() as download:
        hold_anywhere(download, random)
        make_links(random)
        expect_right_copy_or_stop(download.finish(), naming=".wav")


def damage_line(line, random):
    at = random.randrange(len(line))
    words = line.split()
    field = random.randint(1, 4)
    step = random.choice([-1, 1]) * random.choice([1, PIECE_SIZE // 2, PIECE_SIZE, 10**30])
    number = b"%d" % (int(words[field]) + step)
    other_note = random.choice(NAMES).removesuffix(".wav").encode().split(b"-")
    return random.choice([
        line[:at] + bytes([line[at] ^ (1 << random.randrange(8))]) + line[at + 1:],
        line[:at] + random.randbytes(random.randrange(3)) + line[at + random.randrange(3):],
        b" ".join([*words[:field], number, *words[field + 1:]]) + b"\n",
        b" ".join([b"piece", *other_note, *words[3:]]) + b"\n",
        random.choice([b"", b"\n", b"ok\n", b"wait\n", b"complete\n", b"error\r\xff\n", line * 2]),
    ])


def damage_a_line(random):
    pieces = sum(math.ceil(len(file) / PIECE_SIZE) for file in contents(PIANO).values())
    lines, chosen = count(), random.randrange(pieces)
    damage = damaging_once(lambda _: next(lines) == chosen, lambda line: damage_line(line, random))
    with Download() as download:
        ending = download.finish(damage)
    download.expect_verified_intact()
    expect_right_copy_or_stop(ending, naming="damaged")


make_piano(Random(0))
with serving(f"--piece-bytes={PIECE_SIZE}"):
    for check in [change_a_file, start_with_links, link_on_the_way, damage_a_line]:
        for seed in range(RUNS):
            remove(COPY)
            remove(OUTSIDE)
            try:
                check(Random(seed))
            except Exception as failure:
                raise AssertionError(f"{check.__name__} failed with seed {seed}") from failure
