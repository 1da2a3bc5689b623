#!/usr/bin/env python3
# Runs the built program, $PROGRAM, over real sockets against the demo's depots.
import itertools
import json
import os
import pathlib
import random
import resource
import signal
import socket
import subprocess
import sys
import time

DEMO = pathlib.Path(__file__).resolve().parent.parent / "demo"
sys.path.insert(0, str(DEMO))
sys.dont_write_bytecode = True
from depots import Depots, hunt_command

PROGRAM = os.environ["PROGRAM"]


def rows(report, title):
    section = next(part for part in report.split("\n\n") if part.startswith(title))
    return [line.split() for line in section.splitlines()[2:]]


def check_hunt(path, depots, options=()):
    """Runs a hunt, compares its report with what the depots did, and returns the number found."""
    command = [*hunt_command(PROGRAM, path, depots), *options]
    run = subprocess.run(command, capture_output=True, text=True)
    assert run.returncode == 1, run.stderr

    minutes = {row[0]: int(row[2]) for row in rows(run.stdout, "Depot minutes")}
    for depot in json.loads(path.read_text())["depots"]:
        orders = [order for order in depots.orders.values() if order["depot"] == depot["name"]]
        requested = sum(order["minutes"] for order in orders)
        assert minutes[depot["name"]] == requested <= depot["offered_minutes"], depot

    finished = {order["place"] for id, order in depots.orders.items() if id not in depots.canceled}
    assert {row[0] for row in rows(run.stdout, "Places checked")} == finished

    found = {(row[0], row[1]) for row in rows(run.stdout, "Parcels found")}
    assert found == {(name, place) for place in finished for name in depots.hidden.get(place, [])}
    return len(found)


def test_sixty_parcels():
    hidden = json.loads((DEMO / "hidden.json").read_text())
    assert check_hunt(DEMO / "lost.json", Depots(hidden, seconds_per_minute=0.02)) >= 30


def write_large_manifest(depot_count):
    """Writes 6,000 parcels and depots of three crews. Returns the path and the hiding places."""
    draw = random.Random(1)
    depots = [{"name": f"d{i}", "offered_minutes": 120, "crews": 3} for i in range(depot_count)]
    kinds = ["bag", "cage", "truck"]
    places = [
        {"name": f"x{i}", "kind": draw.choice(kinds), "depot": f"d{i % depot_count}"}
        for i in range(3000)
    ]
    parcels, hidden = [], {}
    for i in range(6000):
        held_by = [place["name"] for place in draw.sample(places, 4)]
        parcels.append({"name": f"p{i}", "held_by": held_by})
        hidden.setdefault(draw.choice(held_by), []).append(f"p{i}")

    path = pathlib.Path("large.json")
    path.write_text(json.dumps({"depots": depots, "places": places, "parcels": parcels}))
    return path, hidden


def test_a_hundred_times_as_many():
    path, hidden = write_large_manifest(depot_count=40)
    assert check_hunt(path, Depots(hidden, seconds_per_minute=0.02)) > 0


def wait_for_orders(depots, count):
    give_up = time.monotonic() + 30
    while len(depots.orders) < count:
        assert time.monotonic() < give_up
        time.sleep(0.05)


def interrupt(path, depots, crews, options=()):
    """Presses Ctrl-C once every crew is searching, and returns the report, which has to be prompt.

    That ends a hunt as its deadline does, and a real deadline would take over a minute.
    """
    command = [*hunt_command(PROGRAM, path, depots, poll="1h"), *options]
    with open("log", "w") as log:
        process = subprocess.Popen(command, stdout=subprocess.PIPE, stderr=log, text=True)

    try:
        wait_for_orders(depots, crews)
        pressed = time.monotonic()
        process.send_signal(signal.SIGINT)
        report, _ = process.communicate(timeout=30)
        took = time.monotonic() - pressed
    finally:
        process.kill()

    assert process.returncode == -signal.SIGINT
    assert took < 5, f"the report took {took:.1f} s"
    return report


def test_ctrl_c():
    depots = Depots({}, seconds_per_minute=60)
    report = interrupt(DEMO / "lost.json", depots, crews=6)
    assert depots.canceled == set(depots.orders)
    assert len(rows(report, "Searches that weren't finished")) == 6


class LastMomentDepots(Depots):
    """Every search turns out to have just finished when it's canceled, with the same finds."""

    def __init__(self, found):
        super().__init__({}, seconds_per_minute=60)
        self.found = found

    def respond(self, method, search, body):
        if method == "DELETE":
            return 200, {"status": "done", "found": self.found}
        return super().respond(method, search, body)


def test_six_hundred_answers_at_the_last_moment():
    path, _ = write_large_manifest(depot_count=200)
    report = interrupt(path, LastMomentDepots([]), crews=600)
    assert len(rows(report, "Places checked")) == 600


def test_every_answer_lists_every_parcel():
    path, _ = write_large_manifest(depot_count=200)
    names = [f"p{i}" for i in range(6000)]
    report = interrupt(path, LastMomentDepots(names), crews=600)
    assert report.startswith("Found 6,000 of 6,000 parcels.\n")
    assert len(rows(report, "Parcels found")) == 6000
    assert report.count(f"also reported {', '.join(names)}\n") == 599


def test_floods_of_strangers():
    # Each name takes five bytes, so the first answer just fits the limit and the second doesn't.
    for names, places_checked in [(200_000, 6), (1_000_000, 0)]:
        report = interrupt(DEMO / "lost.json", LastMomentDepots(["z"] * names), crews=6)
        assert len(rows(report, "Places checked")) == places_checked
        assert os.path.getsize("log") < 100_000


def look(path, journal):
    """Returns the report that a journal gives, with no time for any search."""
    command = hunt_command(PROGRAM, path, Depots({}), deadline="0s") + ["--journal", journal]
    return subprocess.run(command, capture_output=True, text=True).stdout


def test_a_killed_hunt_is_carried_on():
    path, options = DEMO / "lost.json", ["--journal", "killed.jsonl"]
    depots = Depots(json.loads((DEMO / "hidden.json").read_text()), seconds_per_minute=0.02)

    # With so slow a poll, it still has all its first searches open when it's killed.
    command = hunt_command(PROGRAM, path, depots, poll="1h") + options
    first = subprocess.Popen(command, stdout=subprocess.DEVNULL, stderr=subprocess.DEVNULL)
    try:
        wait_for_orders(depots, 6)
        second = subprocess.run(command, capture_output=True, text=True, timeout=30)
        assert second.returncode == 2 and "another hunt is using it" in second.stderr
        assert len(rows(look(path, "killed.jsonl"), "Searches that weren't finished")) == 6
    finally:
        first.kill()
        first.wait()

    assert check_hunt(path, depots, options) >= 30


def test_a_journal_that_fills_up():
    def limit_files():
        resource.setrlimit(resource.RLIMIT_FSIZE, (1000, 1000))

    depots = Depots({}, seconds_per_minute=0.02)
    command = hunt_command(PROGRAM, DEMO / "lost.json", depots) + ["--journal", "full.jsonl"]
    run = subprocess.run(command, capture_output=True, text=True, preexec_fn=limit_files)
    assert run.returncode == 3 and "the journal couldn't be written" in run.stderr, run.stderr

    lines = [json.loads(line) for line in pathlib.Path("full.jsonl").read_text().splitlines()]
    assert {f"/searches/{line['id']}" for line in lines} >= set(depots.orders)
    journaled = look(DEMO / "lost.json", "full.jsonl")
    assert rows(run.stdout, "Depot minutes") == rows(journaled, "Depot minutes")


class RejectingDepots(Depots):
    """Every call gets the same status, as it would at a wrong address."""

    def __init__(self, status):
        super().__init__({})
        self.status = status

    def respond(self, method, search, body):
        return self.status, {}


def check_all_rejected(path, status, journal):
    """Runs a hunt that has to cost nothing, and returns how many searches it lists."""
    command = hunt_command(PROGRAM, path, RejectingDepots(status)) + ["--journal", journal]
    run = subprocess.run(command, capture_output=True, text=True)
    assert run.returncode == 1, run.stderr

    searches = rows(run.stdout, "Searches that weren't finished")
    free = [["0", "rejected", f"({status})"]]
    if status == 404:  # A refusal also stops the requests whose lines are still being saved.
        free.append(["0", "not", "sent"])
    assert all(row[2:] in free for row in searches), searches
    assert all(row[2] == "0" for row in rows(run.stdout, "Depot minutes"))
    assert look(path, journal) == run.stdout
    return len(searches)


def test_a_wrong_address_costs_nothing():
    path = DEMO / "lost.json"
    assert check_all_rejected(path, 404, "wrong.jsonl") > 0
    depots = Depots(json.loads((DEMO / "hidden.json").read_text()), seconds_per_minute=0.02)
    assert check_hunt(path, depots, ["--journal", "wrong.jsonl"]) >= 30


def test_a_wrong_port_costs_nothing():
    # Nothing listens at a port that's only bound.
    with socket.socket() as unused:
        unused.bind(("127.0.0.1", 0))
        address = f"http://127.0.0.1:{unused.getsockname()[1]}"
        command = [PROGRAM, DEMO / "lost.json", "--service", address, "--deadline", "2h"]
        command += ["--poll", "1h", "--journal", "port.jsonl"]
        pipe = subprocess.PIPE
        process = subprocess.Popen(command, stdout=pipe, stderr=pipe, text=True)
        try:
            failures = (line for line in process.stderr if "still trying" in line)
            assert len(list(itertools.islice(failures, 6))) == 6
            process.send_signal(signal.SIGINT)
            report, log = process.communicate(timeout=5)
        finally:
            process.kill()

    searches = rows(report, "Searches that weren't finished")
    assert [row[2:] for row in searches] == [["0", "not", "sent"]] * 6, report
    assert "may still be searching" not in log and look(DEMO / "lost.json", "port.jsonl") == report


def test_refusals_that_cross_request_lines_cost_nothing():
    path, _ = write_large_manifest(depot_count=200)
    assert check_all_rejected(path, 404, "refused.jsonl") >= 200


def test_every_place_is_rejected_in_turn():
    path, _ = write_large_manifest(depot_count=40)
    parcels = json.loads(path.read_text())["parcels"]
    held = {name for parcel in parcels for name in parcel["held_by"]}
    assert check_all_rejected(path, 422, "rejected.jsonl") == len(held)


def test_the_largest_journal():
    path, _ = write_large_manifest(depot_count=200)
    depots = LastMomentDepots([f"p{i}" for i in range(6000)])
    report = interrupt(path, depots, crews=600, options=["--journal", "large.jsonl"])
    assert look(path, "large.jsonl") == report


test_sixty_parcels()
test_a_hundred_times_as_many()
test_ctrl_c()
test_six_hundred_answers_at_the_last_moment()
test_every_answer_lists_every_parcel()
test_floods_of_strangers()
test_a_killed_hunt_is_carried_on()
test_a_journal_that_fills_up()
test_a_wrong_address_costs_nothing()
test_a_wrong_port_costs_nothing()
test_refusals_that_cross_request_lines_cost_nothing()
test_every_place_is_rejected_in_turn()
test_the_largest_journal()
