"""Writes recordings, and runs the built server on them, for the scripts in this folder."""
import os
import socket
import subprocess
import wave
from contextlib import contextmanager
from pathlib import Path

PORT = int(os.environ["PORT"])
PIANO = Path("piano")


def write_wav(path, sound, bytes_per_second=100):
    """The file has 44 bytes of header, and then the sound, as 8-bit mono."""
    with wave.open(str(path), "wb") as file:
        file.setparams((1, 1, bytes_per_second, 0, "NONE", ""))
        file.writeframes(sound)


def server_command(*options, piano=PIANO):
    return [os.environ["PROGRAM"], f"--listen=127.0.0.1:{PORT}", f"--piano={piano}", *options]


@contextmanager
def serving(*options, piano=PIANO, **popen_options):
    """The server is listening within the `with` block, and is stopped after it."""
    command = server_command(*options, piano=piano)
    with subprocess.Popen(command, stdout=subprocess.PIPE, **popen_options) as server:
        try:
            assert server.stdout.readline().startswith(b"listening")
            yield
        finally:
            server.terminate()


def connect():
    """Returns a new connection to the server, as a file to read and write."""
    with socket.create_connection(("127.0.0.1", PORT), timeout=30) as connection:
        return connection.makefile("rwb")
