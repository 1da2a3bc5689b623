#!/usr/bin/env python3
# Runs the built program, $PROGRAM, over real sockets against the demo's depots.
import json
import os
import pathlib
import random
import signal
import subprocess
import sys
import time

DEMO = pathlib.Path(__file__).resolve().parent.parent / "demo"
sys.path.insert(0, str(DEMO))
sys.dont_write_bytecode = True
from depots import Depots, hunt_command

PROGRAM = os.environ["PROGRAM"]


def rows(report, title):
    section = next(part for part in report.split("\n\n") if part.startswith(title))
    return [line.split() for line in section.splitlines()[2:]]


def check_hunt(path, depots):
    """Runs a hunt, compares its report with what the depots did, and returns the number found."""
    run = subprocess.run(hunt_command(PROGRAM, path, depots), capture_output=True, text=True)
    assert run.returncode == 1, run.stderr

    minutes = {row[0]: int(row[2]) for row in rows(run.stdout, "Depot minutes")}
    for depot in json.loads(path.read_text())["depots"]:
        orders = [order for order in depots.orders.values() if order["depot"] == depot["name"]]
        requested = sum(order["minutes"] for order in orders)
        assert minutes[depot["name"]] == requested <= depot["offered_minutes"], depot

    finished = {order["place"] for id, order in depots.orders.items() if id not in depots.canceled}
    assert {row[0] for row in rows(run.stdout, "Places checked")} == finished

    found = {(row[0], row[1]) for row in rows(run.stdout, "Parcels found")}
    assert found == {(name, place) for place in finished for name in depots.hidden.get(place, [])}
    return len(found)


def test_sixty_parcels():
    hidden = json.loads((DEMO / "hidden.json").read_text())
    assert check_hunt(DEMO / "lost.json", Depots(hidden, seconds_per_minute=0.02)) >= 30


def test_a_hundred_times_as_many():
    draw = random.Random(1)
    depots = [{"name": f"d{i}", "offered_minutes": 120, "crews": 3} for i in range(40)]
    places = [
        {"name": f"x{i}", "kind": draw.choice(["bag", "cage", "truck"]), "depot": f"d{i % 40}"}
        for i in range(3000)
    ]
    parcels, hidden = [], {}
    for i in range(6000):
        held_by = [place["name"] for place in draw.sample(places, 4)]
        parcels.append({"name": f"p{i}", "held_by": held_by})
        hidden.setdefault(draw.choice(held_by), []).append(f"p{i}")

    path = pathlib.Path("large.json")
    path.write_text(json.dumps({"depots": depots, "places": places, "parcels": parcels}))
    assert check_hunt(path, Depots(hidden, seconds_per_minute=0.02)) > 0


def test_ctrl_c():
    depots = Depots({}, seconds_per_minute=60)
    command = hunt_command(PROGRAM, DEMO / "lost.json", depots)
    process = subprocess.Popen(command, stdout=subprocess.PIPE, stderr=subprocess.PIPE, text=True)
    try:
        give_up = time.monotonic() + 30
        while len(depots.orders) < 6:  # The demo's depots have six crews.
            assert time.monotonic() < give_up
            time.sleep(0.05)

        process.send_signal(signal.SIGINT)
        report, _ = process.communicate(timeout=30)
    finally:
        process.kill()

    assert process.returncode == -signal.SIGINT
    assert depots.canceled == set(depots.orders)
    assert len(rows(report, "Searches that weren't finished")) == 6


test_sixty_parcels()
test_a_hundred_times_as_many()
test_ctrl_c()
