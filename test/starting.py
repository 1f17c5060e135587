#!/usr/bin/env python3
"""Checks who can read the built server's data, and its exit code for each reason not to start."""
import subprocess
from pathlib import Path

from harness import PORT, Client, Server


def exit_code(*flags, port=PORT):
    return subprocess.run(Server(*flags, port=port).command, capture_output=True, timeout=30).returncode


data = Path("traps")
with Server("--data", data):
    chart = Client()
    chart.expect("SET A7 0 0 60", "OK")
    for path in [data, *data.iterdir()]:
        assert path.stat().st_mode & 0o077 == 0, path

    assert exit_code("--data", data, port=PORT + 1) == 3
    assert exit_code("--data", "other") == 1
    assert exit_code("--data", "other", "--call-loss", "101", port=PORT + 1) == 2
    chart.expect("TRAP A7", "OK A7 state=set ")

(data / "state.1").write_text("junk\n")
assert exit_code("--data", data) == 4
