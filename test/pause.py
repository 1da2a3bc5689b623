#!/usr/bin/env python3
# Pauses the built program, $PROGRAM, as Ctrl-Z and Ctrl-S do, while its hunt ends.
import concurrent.futures
import json
import os
import pathlib
import pty
import signal
import subprocess
import sys
import termios
import threading
import time

sys.path.insert(0, str(pathlib.Path(__file__).resolve().parent.parent / "demo"))
sys.dont_write_bytecode = True
from depots import Depots, hunt_command

BAGS = {"bag-1": "A", "bag-2": "B"}
LOST = {
    "depots": [{"name": "Leeds", "offered_minutes": 10, "crews": 2}],
    "places": [{"name": bag, "kind": "bag", "depot": "Leeds"} for bag in BAGS],
    "parcels": [{"name": parcel, "held_by": [bag]} for bag, parcel in BAGS.items()],
}


class SlowToTell(Depots):
    """Both searches have finished. A DELETE shows that, but bag-2's only at its second try."""

    def __init__(self):
        super().__init__({})
        self.polled = threading.Event()
        self.is_first_try = True

    def respond(self, method, search, body):
        bag = search.removeprefix("/searches/")
        if method != "DELETE":
            self.polled.set()
            return 200, {"status": "searching"}
        if bag == "bag-2" and self.is_first_try:
            self.is_first_try = False
            return 503, {}
        return 200, {"status": "done", "found": [BAGS[bag]]}


def ctrl_z(process, terminal, is_paused):
    process.send_signal(signal.SIGSTOP if is_paused else signal.SIGCONT)


def ctrl_s(process, terminal, is_paused):
    termios.tcflow(terminal, termios.TCOOFF if is_paused else termios.TCOON)


def check_pause(set_paused, seconds):
    # The searches are picked up from a journal, since a new one needs a deadline of over a minute.
    journal = pathlib.Path(f"{set_paused.__name__}-{seconds}.jsonl")
    lines = [{"id": bag, "depot": "Leeds", "place": bag, "minutes": 5} for bag in BAGS]
    journal.write_text("".join(json.dumps(line) + "\n" for line in lines))

    depots = SlowToTell()
    command = hunt_command(os.environ["PROGRAM"], "lost.json", depots, deadline="3s")
    _, terminal = pty.openpty()
    process = subprocess.Popen(
        [*command, "--journal", journal], stdout=subprocess.PIPE, stderr=terminal, text=True
    )

    try:
        assert depots.polled.wait(30)
        set_paused(process, terminal, True)
        time.sleep(seconds)
        set_paused(process, terminal, False)
        report, _ = process.communicate(timeout=5)
    finally:
        process.kill()

    assert report.startswith("Found 2 of 2 parcels.\n"), f"{journal}: {report}"
    assert process.returncode == 0


pathlib.Path("lost.json").write_text(json.dumps(LOST))
with concurrent.futures.ThreadPoolExecutor() as pool:
    list(pool.map(check_pause, [ctrl_z, ctrl_s, ctrl_s], [15, 15, 7.5]))
