#!/usr/bin/env python3
"""Fills a server that has few file descriptors. A newcomer is told `full`, those who are in can
still be sent pieces, and a place that's given up can be taken."""
import resource
import time

from server import PIANO, connect, serving, write_wav

DESCRIPTORS = 128
FULL = b"error full the server is full\n"


def join():
    """Returns a new client, and the first line that it gets."""
    client = connect()
    return client, ask(client, b"start\n")


def ask(client, command):
    client.write(command)
    client.flush()
    return client.readline()


def fill_and_check():
    crowd = []
    for _ in range(DESCRIPTORS):
        newcomer, line = join()
        if line != b"ok\n":
            break
        crowd.append(newcomer)
    assert crowd and line == FULL, (len(crowd), line)
    assert newcomer.read() == b""

    for client in crowd:
        assert ask(client, b"next\n") == b"piece 60 1 0 144\n"
        assert len(client.read(144)) == 144

    crowd.pop().close()
    deadline = time.monotonic() + 30
    while (line := join()[1]) == FULL and time.monotonic() < deadline:
        time.sleep(0.05)  # The server has yet to notice.
    assert line == b"ok\n", line


def limit_descriptors():
    resource.setrlimit(resource.RLIMIT_NOFILE, (DESCRIPTORS, DESCRIPTORS))


PIANO.mkdir()
write_wav(PIANO / "60-1.wav", bytes(100))
with serving(preexec_fn=limit_descriptors):
    fill_and_check()
