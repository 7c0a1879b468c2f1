#!/usr/bin/env python3
"""Disturbs the demo client in chosen ways, as it downloads the demo's piano."""
import os
import shutil
import subprocess
import sys
import unittest
from itertools import product
from pathlib import Path

from rig import (
    COPY, DEMO, OUTSIDE, Download, contents, damaging_once, expect_right_copy,
    expect_right_copy_or_stop, fetch, flip_byte, link, remove,
)
from server import PIANO, serving

CHANGES = {"deleted": Path.unlink, "changed": lambda path: flip_byte(path, 100)}


def every_note_sounds(reply):
    return reply.endswith(b"playable\nok\n")


def make_right_copy():
    remove(COPY)
    shutil.copytree(PIANO, COPY)


class ChangedFiles(unittest.TestCase):
    def test_a_file_that_is_on_its_way(self):
        for how, change in CHANGES.items():
            remove(COPY)
            with self.subTest(how), Download() as download:
                download.hold_after(every_note_sounds)
                change(COPY / "59-2.wav")
                expect_right_copy_or_stop(download.finish(), naming="59-2.wav")

    def test_a_file_that_was_whole_and_reported(self):
        for how, change in CHANGES.items():
            make_right_copy()
            (COPY / "21-1.wav").unlink()
            with self.subTest(how), Download() as download:
                download.hold_after(every_note_sounds)
                change(COPY / "59-2.wav")
                expect_right_copy_or_stop(download.finish(), naming="59-2.wav")

    def test_a_file_that_is_cut_between_its_two_reports(self):
        make_right_copy()
        with Download() as download:
            download.hold_after(lambda reply: reply.startswith(b"piano"))
            os.truncate(COPY / "21-1.wav", 20_000)
            expect_right_copy_or_stop(download.finish(), naming="21-1.wav")


class TwoClients(unittest.TestCase):
    def setUp(self):
        remove(COPY)

    def test_the_second_stops_whatever_it_calls_the_folder(self):
        Path("alias").symlink_to(COPY)
        with Download() as first:
            first.hold_after(every_note_sounds)
            before = contents(COPY)
            for folder in COPY, COPY.absolute(), "alias":
                self.assertIn("in use", fetch(folder))
                self.assertTrue(contents(COPY) == before)
            expect_right_copy(first.finish())

    def test_one_that_was_killed_keeps_nobody_out(self):
        with Download() as first:
            first.hold_after(every_note_sounds)
            first.client.kill()
        expect_right_copy(fetch())

    def test_the_first_leaves_alone_a_new_folder_of_the_same_name(self):
        with Download() as first:
            first.hold_after(every_note_sounds)
            remove(COPY)
            with Download() as second:
                second.hold_after(every_note_sounds)
                before = contents(COPY)
                self.assertIn("folder", first.finish())
                self.assertTrue(contents(COPY) == before)
                expect_right_copy(second.finish())


class Links(unittest.TestCase):
    def setUp(self):
        remove(OUTSIDE)
        OUTSIDE.mkdir()

    def test_two_recordings_that_are_one_file(self):
        for kind, held in product(["hard", "symbolic"], ["60-1.wav", "60-2.wav"]):
            with self.subTest(kind=kind, held=held):
                make_right_copy()
                shutil.copy(PIANO / held, COPY / "60-1.wav")
                link(kind, COPY / "60-2.wav", COPY / "60-1.wav")
                expect_right_copy(fetch())

    def test_a_link_to_a_file_outside(self):
        for kind, size in product(["hard", "symbolic"], [7, 100_000]):
            with self.subTest(kind=kind, size=size):
                make_right_copy()
                (OUTSIDE / "letter.txt").write_bytes(b"x" * size)
                link(kind, COPY / "61-1.wav", OUTSIDE / "letter.txt")
                expect_right_copy(fetch())
                self.assertTrue(contents(OUTSIDE) == {"letter.txt": b"x" * size})

    def test_a_link_to_nothing(self):
        make_right_copy()
        link("symbolic", COPY / "61-1.wav", OUTSIDE / "nothing.txt")
        expect_right_copy(fetch())
        self.assertEqual(list(OUTSIDE.iterdir()), [])

    def test_the_folder_may_be_a_link(self):
        remove(COPY)
        COPY.mkdir()
        link("symbolic", OUTSIDE / "folder", COPY)
        expect_right_copy(fetch(OUTSIDE / "folder"))

    def test_what_is_intact_behind_a_link_is_not_fetched_again(self):
        for kind in "hard", "symbolic":
            make_right_copy()
            shutil.copy(PIANO / "61-1.wav", OUTSIDE)
            flip_byte(OUTSIDE / "61-1.wav", 50_000)
            link(kind, COPY / "61-1.wav", OUTSIDE / "61-1.wav")
            with self.subTest(kind), Download() as download:
                first = next(reply for reply in download.relay() if reply.startswith(b"piece"))
                self.assertEqual(first.split(b"\n")[0], b"piece 61 1 16384 8192")
                expect_right_copy(download.finish())


class DamagedLines(unittest.TestCase):
    def check(self, line, damaged):
        remove(COPY)
        damage = damaging_once(lambda each: each == line + b"\n", lambda _: damaged + b"\n")
        with self.subTest(damaged), Download(seconds=10) as download:
            ending = download.finish(damage)
            download.expect_verified_intact()
            expect_right_copy_or_stop(ending, naming="damaged")

    def test_each_part_of_the_line(self):
        for damaged in [
            b"piece 61 2 0 8192",
            b"piece 61 7 0 8192",
            b"piece 61 3 8 8192",
            b"piece 61 3 0 8190",
            b"pieca 61 3 0 8192",
        ]:
            self.check(b"piece 61 3 0 8192", damaged)

    def test_a_last_piece_that_passes_for_another(self):
        self.check(b"piece 61 3 57344 6700", b"piece 21 3 57344 6700")

    def test_a_piece_that_passes_for_one_whose_ok_is_on_its_way(self):
        self.check(b"piece 66 2 0 8192", b"piece 59 2 0 8192")


subprocess.run([sys.executable, DEMO / "make_piano.py", PIANO], check=True)
with serving("--piece-bytes=8192"):
    unittest.main()
