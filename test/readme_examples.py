#!/usr/bin/env python3
"""Runs README.md's `sh` blocks in one shell. Each has to print the `json` block that follows it."""
import os
import pathlib
import re
import subprocess
import sys

sys.dont_write_bytecode = True
from harness import ADMIN, running_server

readme = (pathlib.Path(__file__).resolve().parent.parent / "README.md").read_text()
examples = re.findall(r"```sh\n(.*?)```\n(?:```json\n(.*?)```)?", readme, re.DOTALL)
assert examples

script = "echo ---\n".join(commands for commands, _ in examples)
script = script.replace("127.0.0.1:8080", os.environ["URL"])
with running_server():
    environment = {"PATH": os.environ["PATH"], "ADMIN_TOKEN": ADMIN}
    printed = subprocess.check_output(["bash", "-ec", script], env=environment, text=True)

for (commands, shown), replies in zip(examples, printed.split("---\n"), strict=True):
    if shown:
        # A long reply is wrapped onto indented lines.
        assert replies == re.sub(r"\n +", "", shown), (commands, replies)
    else:
        assert '"error"' not in replies, (commands, replies)
