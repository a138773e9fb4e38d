#!/usr/bin/env python3
"""Quits after a named pipe has taken the saved file's place, which a fake disk can't show."""
import os
import pty
import select
import subprocess
import time

deadline = time.monotonic() + 30
terminal, line = pty.openpty()
editor = subprocess.Popen([os.environ["PROGRAM"], "piped.json"], stdin=line, stdout=line, stderr=line)


def wait_for(text):
    shown = b""
    while text not in shown:
        assert select.select([terminal], [], [], 10)[0], shown
        shown += os.read(terminal, 65536)


try:
    wait_for(b"designer")
    os.write(terminal, b"t")
    while not os.path.exists("piped.json"):
        assert time.monotonic() < deadline
        time.sleep(0.05)
    os.mkfifo("pipe")
    os.replace("pipe", "piped.json")
    os.write(terminal, b"q")
    wait_for(b'"tank":{"x":0,"y":0}')
    assert editor.wait(10) == 1
finally:
    editor.kill()
