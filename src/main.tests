// These tests run the real main against fake depots, on a simulated network and clock. So do those
// in scenes/, which has a file for each topic. Their helpers are there too, in depots.tests,
// runs.tests, lines.tests, rules.tests and journal_rules.tests.
import server/scenarios {
  CommandResult, Peers, peer_address, run_command, start_command, wait, write_file,
}
import ./samples { draft, manifest_json, small_json }
import ./scenes/depots { Depots }
import ./scenes/runs { arguments, has_row, hunt_for }

with scenarios
with Peers = Depots {}

pub fn with_depots(scene: fn()) {
  _ = peer_address("depots")  // This creates the service, so that a test can break it.
  scenarios.run(main, autostart: false, files: [("lost.json", small_json)], scene)
}

// ## A whole hunt

test "searches run side by side, and the hunt ends when the last parcel is found" {
  with_depots(() => {
    Peers.hide("cage-1", ["A", "B", "C"])
    Peers.hide("bag-2", ["D"])
    started = Clock.monotonic()
    run = hunt_for("2h")
    expect run.exit_code == 0 and run.stdout.starts_with("Found 4 of 4 parcels.\n")
    expect has_row(run, "D bag-2 Leeds") and has_row(run, "truck-1 York 20 no longer needed")

    // The truck's search outlives C's find, because D needs it.
    expect Peers.timeline() == ["00 bag-1", "00 cage-1", "00 truck-1, canceled 18", "10 bag-2"]
    expect Clock.monotonic() - started < 20m
  })
}

// ## Options and exit codes

test "it asks about a search every five seconds, or as often as it's told" {
  with_depots(() => {
    (option, seconds) = each(("", 5), ("--poll 1m", 60))
    Peers.takes["bag-1"] = 1s
    Peers.hide("bag-1", ["A"])
    process = start_command("lost.json --service {peer_address("depots")} --deadline 9m {option}")
    wait(1s * (seconds - 1))
    expect not process.stderr().contains("found A")
    wait(2s)
    expect process.stderr().contains("found A")
    expect process.wait_for_exit(10m) == 1
  })
}

test "a wrong option or manifest is refused" {
  with_depots(() => {
    expect run_command("lost.json --service ftp://x --deadline 1h").exit_code == 2
    expect run_command("lost.json --service http://x --deadline 1h --poll 0s").exit_code == 2
    expect run_command("lost.json --service http://x --deadline=-1s").exit_code == 2
    expect run_command("x --service http://x --deadline 1h")
      == CommandResult { exit_code: 2, stderr: "parcel-hunt: \"x\": no such file or folder\n" }

    write_file("lost.json", small_json.replace(`"name": "B"`, `"name": "A"`))
    expect hunt_for("1h")
      == CommandResult { exit_code: 2, stderr: "parcel-hunt: A is listed twice in parcels\n" }
  })
}

test "a report that nobody reads is an error" {
  with_depots(() => {
    process = start_command(arguments("1h"))
    process.close_output()
    expect process.wait_for_exit(2h) == 3
  })
}

// ## Hunts that call nobody

// The whole report of a hunt that requests nothing. `leads` and `missing` follow their titles.
fn idle_report(parcels: Int, leads: Str, missing: Str, minutes: Str) -> Text {
  """
    Found 0 of {parcels} parcels.

    Parcels found: none

    Places checked: none

    Searches that weren't finished: none

    Best remaining leads{leads}

    Still missing{missing}

    Depot minutes
      depot  offered  requested  left
      {minutes}

    """
}

test "with no time, it lists the leads and calls nobody" {
  with_depots(() => {
    run = hunt_for("0s --leads 1")
    expect has_row(run, "cage-1 Leeds 1.50 never requested A, B, C")
    expect not run.stdout.contains("0.83") and Peers.searches.is_empty()
  })
}

test "with no time, the report has the first of two equal leads and all that's missing" {
  with_depots(() => {
    bags: List<Str> = ["L bag-1 5 B", "L bag-2 5 B C D E", "L bag-3 5 A B C E"]
    write_file("lost.json", manifest_json(offer: 5, bags))
    leads = """

        place  depot  score  last search      could hold
        bag-2  L       2.09  never requested  B, C, D, E
      """
    missing = """

        parcel  held by
        A       bag-3
        B       bag-1, bag-2, bag-3
        C       bag-2, bag-3
        D       bag-2
        E       bag-2, bag-3
      """
    stdout = idle_report(5, leads, missing, "L            5          0     5")
    expect hunt_for("0s --leads 1") == CommandResult { exit_code: 1, stdout }
  })
}

test "if no search fits the offer or the deadline, it lists the leads and calls nobody" {
  with_depots(() => {
    (offer, deadline, minutes) = each(
      (4, "2h", "Leeds        4          0     4"),
      (30, "4m", "Leeds       30          0    30"),
    )
    places: List<Str> = ["Leeds bag-1 5 A", "Leeds truck-1 15 A B"]
    write_file("lost.json", manifest_json(offer, places, crews: 2))
    leads = """

        place    depot  score  last search      could hold
        truck-1  Leeds   1.17  never requested  A, B
        bag-1    Leeds   0.25  never requested  A
      """
    missing = "\n  parcel  held by\n  A       bag-1, truck-1\n  B       truck-1"
    stdout = idle_report(2, leads, missing, minutes)
    expect hunt_for(deadline) == CommandResult { exit_code: 1, stdout }
    expect Peers.requests.is_empty()
  })
}

test "of eleven equal leads that don't fit the offer, the manifest's first ten are listed" {
  with_depots(() => {
    bags = List.filled_by(11, row => "Leeds bag-{11 - row} 5 A")
    var lost = draft(offer: 4, bags.map(bag => bag[..]))
    lost.parcels[0].held_by.reverse()
    write_file("lost.json", lost.json())
    stdout = """
      Found 0 of 1 parcel.

      Parcels found: none

      Places checked: none

      Searches that weren't finished: none

      Best remaining leads
        place   depot  score  last search      could hold
        bag-11  Leeds   0.08  never requested  A
        bag-10  Leeds   0.08  never requested  A
        bag-9   Leeds   0.08  never requested  A
        bag-8   Leeds   0.08  never requested  A
        bag-7   Leeds   0.08  never requested  A
        bag-6   Leeds   0.08  never requested  A
        bag-5   Leeds   0.08  never requested  A
        bag-4   Leeds   0.08  never requested  A
        bag-3   Leeds   0.08  never requested  A
        bag-2   Leeds   0.08  never requested  A

      Still missing
        parcel  held by
        A       bag-1, bag-2, bag-3, bag-4, bag-5, bag-6, bag-7, bag-8, bag-9, bag-10, bag-11

      Depot minutes
        depot  offered  requested  left
        Leeds        4          0     4

      """
    expect hunt_for("2h") == CommandResult { exit_code: 1, stdout } and Peers.calls.is_empty()
  })
}

test "with no parcel lost, it succeeds and calls nobody" {
  with_depots(() => {
    write_file("lost.json", manifest_json(offer: 30, ["Leeds bag-1 5"]))
    stdout = idle_report(0, ": none", ": none", "Leeds       30          0    30")
    expect hunt_for("2h") == CommandResult { exit_code: 0, stdout } and Peers.requests.is_empty()
  })
}
