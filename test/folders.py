#!/usr/bin/env python3
"""Checks what the server and the demo client make of other things in their folders."""
import subprocess
import unittest

from rig import COPY, OUTSIDE, PATIENCE, contents, fetch, remove, running_client
from server import PIANO, PORT, server_command, serving, write_wav


def make_piano():
    """Its seven recordings have 1,200 bytes each."""
    for folder in PIANO, COPY, OUTSIDE:
        remove(folder)
    PIANO.mkdir()
    for key in range(60, 67):
        write_wav(PIANO / f"{key}-1.wav", bytes([key]) * 1156, bytes_per_second=1000)


class LinksInThePiano(unittest.TestCase):
    def setUp(self):
        make_piano()
        OUTSIDE.mkdir()
        (PIANO / "60-1.wav").rename(OUTSIDE / "60-1.wav")

    def test_one_that_leads_outside_is_refused(self):
        (PIANO / "60-1.wav").symlink_to(OUTSIDE.absolute() / "60-1.wav")
        ended = subprocess.run(server_command(), capture_output=True, timeout=PATIENCE)
        self.assertEqual((ended.returncode, ended.stdout), (1, b""))

    def test_one_to_another_recording_is_served(self):
        (PIANO / "60-1.wav").symlink_to("61-1.wav")
        with serving():
            self.assertEqual(fetch(), "complete")
        self.assertEqual(contents(COPY), contents(PIANO))


class OtherThingsInTheCopy(unittest.TestCase):
    def setUp(self):
        make_piano()

    def test_only_a_file_with_a_recordings_name_is_overwritten(self):
        COPY.mkdir()
        for name in "60-1.wav", "60-2.wav", "notes.txt":
            (COPY / name).write_text("keep me")
        with serving("--piece-bytes=600"), running_client(PORT, COPY) as client:
            events, complaint = client.communicate(timeout=PATIENCE)
        self.assertEqual((client.returncode, complaint), (0, ""))
        self.assertEqual(events.splitlines()[-1], "8400 bytes: complete")
        kept = {"60-2.wav": b"keep me", "notes.txt": b"keep me"}
        self.assertEqual(contents(COPY), contents(PIANO) | kept)

    def test_a_folder_with_a_recordings_name_is_left_alone(self):
        in_the_way = COPY / "61-1.wav"
        with serving("--piece-bytes=600"):
            self.assertEqual(fetch(), "complete")
            in_the_way.unlink()
            in_the_way.mkdir()
            (in_the_way / "notes.txt").write_text("keep me")
            self.assertIn("61-1.wav", fetch())
        self.assertEqual(contents(in_the_way), {"notes.txt": b"keep me"})

    def test_a_note_that_the_piano_lacks_stops_the_client(self):
        with serving("--piece-bytes=600"):
            ending = fetch(COPY, "59-1")
        self.assertEqual(ending, "error no_such_note the piano doesn't have that key and strength\n")


unittest.main()
