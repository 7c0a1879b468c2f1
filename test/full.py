#!/usr/bin/env python3
"""Fills a server that has few file descriptors. A newcomer is told `full`, those who are in can
still be sent pieces, and a place that's given up can be taken."""
import os
import resource
import socket
import subprocess
import time
import wave

DESCRIPTORS = 128
PORT = int(os.environ["PORT"])
FULL = b"error full the server is full\n"


def join():
    """Returns a new client, and the first line that it gets."""
    with socket.create_connection(("127.0.0.1", PORT), timeout=30) as connection:
        client = connection.makefile("rwb")
    return client, ask(client, b"start\n")


def ask(client, command):
    client.write(command)
    client.flush()
    return client.readline()


def fill_and_check():
    crowd = []
    for _ in range(DESCRIPTORS):
        newcomer, line = join()
        if line != b"ok\n":
            break
        crowd.append(newcomer)
    assert crowd and line == FULL, (len(crowd), line)
    assert newcomer.read() == b""

    for client in crowd:
        assert ask(client, b"next\n") == b"piece 60 1 0 144\n"
        assert len(client.read(144)) == 144

    crowd.pop().close()
    deadline = time.monotonic() + 30
    while (line := join()[1]) == FULL and time.monotonic() < deadline:
        time.sleep(0.05)  # The server has yet to notice.
    assert line == b"ok\n", line


os.mkdir("piano")
with wave.open("piano/60-1.wav", "wb") as file:
    file.setparams((1, 1, 100, 0, "NONE", ""))
    file.writeframes(bytes(100))

with subprocess.Popen(
    [os.environ["PROGRAM"], "--listen", f"127.0.0.1:{PORT}", "--piano", "piano"],
    stdout=subprocess.PIPE,
    preexec_fn=lambda: resource.setrlimit(resource.RLIMIT_NOFILE, (DESCRIPTORS, DESCRIPTORS)),
) as server:
    try:
        assert server.stdout.readline().startswith(b"listening")
        fill_and_check()
    finally:
        server.terminate()
