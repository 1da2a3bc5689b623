#!/usr/bin/env python3
# Runs README.md's example with the built program, $PROGRAM, and compares the reports that it shows.
import os
import pathlib
import re
import subprocess

PROJECT = pathlib.Path(__file__).resolve().parent.parent
README = (PROJECT / "README.md").read_text()


def blocks(language):
    return re.findall(f"```{language}\n(.*?)```", README, re.DOTALL)


os.mkdir("tmp")
os.symlink(os.environ["PROGRAM"], "tmp/main")
os.symlink(PROJECT / "demo", "demo")

assert blocks("json") == [pathlib.Path("demo/small.json").read_text()]
first, second = [
    subprocess.run(commands, shell=True, capture_output=True, text=True, timeout=60)
    for commands in blocks("sh")
]
whole_report, start_of_report = blocks("text")
assert first.returncode == 1 and first.stdout == whole_report, first
assert second.returncode == 0 and second.stdout.startswith(start_of_report), second
assert all(line.startswith("Leeds: cage-04: ") for line in second.stderr.splitlines()), second
