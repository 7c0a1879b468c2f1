#!/usr/bin/env python3
"""Disturbs the demo client in ways that are drawn at random, as it downloads a small piano. If it says
`complete`, the copy has to be right. If it stops, the next run has to mend it."""
import os
import shutil
import wave
from contextlib import contextmanager
from itertools import count
from random import Random

from rig import (
    COPY, OUTSIDE, PIANO, Download, contents, expect_right_copy, expect_right_copy_or_stop, fetch,
    flip_byte, link, remove, serving,
)

RUNS = int(os.environ.get("RUNS", 100))
PIECE_SIZE = 100
NAMES = [f"{key}-{strength}.wav" for key in (60, 61, 62) for strength in (1, 2, 3)]


def make_piano(random):
    """Each recording has from one to five pieces, of which up to two are its beginning."""
    PIANO.mkdir()
    for index, name in enumerate(NAMES):
        with wave.open(str(PIANO / name), "wb") as file:
            file.setparams((1, 1, 200, 0, "NONE", ""))
            file.writeframes(random.randbytes(56 + 50 * index))


def change(path, random):
    size = path.stat().st_size
    random.choice([
        path.unlink,
        lambda: flip_byte(path, random.randrange(size)),
        lambda: os.truncate(path, random.randrange(size)),
        lambda: os.truncate(path, size + random.randint(1, 200)),
        lambda: shutil.copy(PIANO / random.choice(NAMES), path),
    ])()


def make_damaged_copy(folder, random):
    """Some of its files may be whole, but at least one is missing."""
    shutil.copytree(PIANO, folder)
    missing, *damaged = random.sample(NAMES, random.randint(1, len(NAMES)))
    (folder / missing).unlink()
    for name in damaged:
        change(folder / name, random)


def hold_anywhere(download, random):
    """That may be while it resumes, or when all that it lacks is `complete`."""
    replies, last = count(), random.randrange(30)
    download.hold_after(lambda reply: next(replies) == last or reply == b"wait\n")


def change_a_file(random):
    def damage_some_pieces(reply):
        is_damaged = reply.startswith(b"piece") and random.random() < 0.2
        return reply[:-1] + bytes([reply[-1] ^ is_damaged])

    make_damaged_copy(COPY, random)
    with Download() as download:
        hold_anywhere(download, random)
        path = random.choice([path for path in sorted(COPY.iterdir()) if path.stat().st_size])
        change(path, random)
        expect_right_copy_or_stop(download.finish(damage_some_pieces), naming=path.name)


def make_links(random):
    """They may lead to recordings inside or outside, to each other, to a folder or to nothing."""
    for name in random.sample(NAMES, random.randint(1, len(NAMES))):
        path, other = COPY / name, random.choice(NAMES)
        target = random.choice([COPY / other, COPY / other, OUTSIDE / other, OUTSIDE / name, OUTSIDE])
        if target.parent == COPY and os.path.lexists(path) and random.random() < 0.5:
            path.replace(target)  # So that it's the link that has the right recording.
        can_be_hard = target != path and os.path.isfile(target)
        link(random.choice(["hard", "symbolic"]) if can_be_hard else "symbolic", path, target)


@contextmanager
def watching_outside(random):
    make_damaged_copy(OUTSIDE, random)
    before = contents(OUTSIDE)
    yield
    assert contents(OUTSIDE) == before, "a file outside the folder was changed or made"


def start_with_links(random):
    make_damaged_copy(COPY, random)
    with watching_outside(random):
        make_links(random)
        expect_right_copy(fetch())


def link_on_the_way(random):
    make_damaged_copy(COPY, random)
    with watching_outside(random), Download() as download:
        hold_anywhere(download, random)
        make_links(random)
        expect_right_copy_or_stop(download.finish(), naming=".wav")


make_piano(Random(0))
with serving(PIECE_SIZE):
    for check in [change_a_file, start_with_links, link_on_the_way]:
        for seed in range(RUNS):
            remove(COPY)
            remove(OUTSIDE)
            try:
                check(Random(seed))
            except Exception as failure:
                raise AssertionError(f"{check.__name__} failed with seed {seed}") from failure
