#!/usr/bin/env python3
"""Runs the commands of README.md's example, on this script's build and ports."""
import os
import pathlib
import re
import signal
import subprocess

PORT = int(os.environ["PORT"])
PROJECT = pathlib.Path(__file__).resolve().parent.parent

readme = (PROJECT / "README.md").read_text()
commands = "".join(re.findall(r"^```sh\n(.*?)^```", readme, re.DOTALL | re.MULTILINE))
ours = {"stet build": ":", "tmp/main": '"$PROGRAM"', "8080": str(PORT), "9000": str(PORT + 1)}
commands = re.sub("|".join(ours), lambda shown: ours[shown[0]], commands)

with subprocess.Popen(
    ["sh", "-ec", commands],
    cwd=PROJECT,
    env={**os.environ, "TMPDIR": os.getcwd()},
    stdout=subprocess.PIPE,
    text=True,
    start_new_session=True,
) as shell:
    try:
        assert shell.wait(60) == 0
    except BaseException:
        os.killpg(shell.pid, signal.SIGKILL)  # The example didn't get as far as stopping them.
        raise
    printed = shell.stdout.read()

assert '{"ok":true}' in printed, printed
assert printed.endswith('"recommended":4,"needs_more_load":false}\n'), printed
