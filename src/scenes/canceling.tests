// Searches that are cut short by a find, the deadline or a signal.
import unix
import server/scenarios { FakeResponse, Peers, set_peer, start_command, wait, write_file }
import ../main { with_depots }
import ../samples { manifest_json }
import ../service
import ./depots { Depots, bare, saying }
import ./lines { done_line, journal_lines }
import ./rules { check_rules }
import ./runs {
  arguments, has_row, hunt_for, press_ctrl_c, result_within, set_up, start_with_journal,
  two_quick_bags,
}

with scenarios
with Peers = Depots {}

// ## After a find

test "an overdue search is canceled as soon as no missing parcel needs it" {
  with_depots(() => {
    // Both are overdue by minute 40. After the find, D still needs the truck's search.
    for place in ["bag-1", "truck-1"] { Peers.takes[place] = 24h }
    Peers.takes["cage-1"] = 45m
    Peers.hide("cage-1", ["A", "B", "C"])
    run = hunt_for("1h")
    expect run.stderr.contains("bag-1: overdue") and run.stderr.contains("truck-1: overdue")
    expect Peers.timeline().first_items(3)
      == ["00 bag-1, canceled 45", "00 cage-1", "00 truck-1, canceled 60"]
    expect has_row(run, "bag-1 York 5 no longer needed")
  })
}

test "a search that ends just before it's called off counts, with or without a find" {
  with_depots(() => {
    // The cage's answer calls off the bag's search, whose end no poll has seen.
    Peers.takes["cage-1"] = 1m
    Peers.takes["bag-1"] = 30s
    Peers.hide("cage-1", ["A", "B"])
    has_find = each(false, true)
    if has_find { Peers.hide("bag-1", ["D"]) }
    Peers.hides_end_from_polls.add("bag-1")
    run = hunt_for("1h")
    expect has_row(run, "bag-1 York 5 found {if has_find { "D" } else { "nothing" }}")
  })
}

// ## At the deadline

test "at the deadline, unanswered searches are canceled and their places stay the best leads" {
  with_depots(() => {
    for place in ["cage-1", "bag-1", "truck-1"] { Peers.takes[place] = 24h }
    started = Clock.monotonic()
    run = hunt_for("25m")
    expect run.exit_code == 1 and 25m <= Clock.monotonic() - started < 25m + 5s
    expect has_row(run, "cage-1 Leeds 1.50 no answer A, B, C")
    expect Peers.timeline()
      == ["00 bag-1, canceled 25", "00 cage-1, canceled 25", "00 truck-1, canceled 25"]
  })
}

test "at the deadline, a slow service has time to confirm its cancellations" {
  with_depots(() => {
    for place in ["cage-1", "bag-1", "truck-1"] { Peers.takes[place] = 24h }
    set_peer("depots", :slow(3500ms))
    run = hunt_for("25m")
    expect Peers.searches.values().count(search => search.canceled is not none) == 3
    expect not run.stderr.contains("wasn't confirmed")
  })
}

test "a search that ends between the last poll and the deadline counts" {
  with_depots(() => {
    Peers.takes["cage-1"] = 12m + 5s
    Peers.hide("cage-1", ["A"])
    Peers.cancels_tersely = each(false, true)
    expect has_row(hunt_for("735s"), "A cage-1 Leeds")
  })
}

test "a search that's declined between the last poll and the deadline is listed as declined" {
  with_depots(() => {
    Peers.declines.add("cage-1")
    Peers.hides_end_from_polls.add("cage-1")
    expect has_row(hunt_for("12m"), "cage-1 Leeds 10 declined")
  })
}

test "a search that ends empty just before the deadline counts too" {
  with_depots(() => {
    Peers.takes["cage-1"] = 12m + 5s
    run = hunt_for("735s")
    expect has_row(run, "cage-1 Leeds 10 found nothing")
    expect has_row(run, "cage-1 Leeds 0.87 found nothing A, B, C")
  })
}

// ## At a signal

test "a signal cancels the searches, and still brings the report" {
  with_depots(() => {
    Peers.hide("bag-1", ["A", "B"])
    process = start_command(arguments("2h"))
    wait(7m)
    (signal, number) = each((unix.SignalKind.int, 2), (:term, 15), (:hup, 1))
    process.signal(signal)
    run = result_within(1s, process)
    expect run.exit_code == 128 + number and run.stdout.starts_with("Found 2 of 4 parcels.\n")
    expect Peers.timeline() == ["00 bag-1", "00 cage-1, canceled 7", "00 truck-1, canceled 7"]
  })
}

test "after a signal, the report doesn't wait for a service that hangs" {
  with_depots(() => {
    set_peer("depots", :stall)
    process = start_command(arguments("2h"))
    wait(1m)
    run = press_ctrl_c(process)
    expect run.exit_code == 130 and run.stdout.contains("Depot minutes")
  })
}

test "a find counts if Ctrl-C comes while it's being fetched after a 204" {
  with_depots(() => {
    write_file("lost.json", manifest_json(offer: 5, ["Leeds bag-1 5 A B", "York bag-2 5 A"]))

    // The first polls are at 20 s, and bag-1's is slower, so that bag-2's doesn't see the find.
    found_b = FakeResponse { ..saying(:done(service.Finds { found: ["B"] })), delay_ms: 1000 }
    found_a = FakeResponse { ..saying(:done(service.Finds { found: ["A"] })), delay_ms: 1000 }
    Peers.script("GET", "bag-1", [found_a])
    Peers.script("GET", "bag-2", [saying(:searching), found_b])
    Peers.script("DELETE", "bag-2", [bare(204)])
    process = start_with_journal()
    wait(21300ms)
    expect Peers.first_request_for("bag-2").calls.map(call => call.method)
      == ["PUT", "GET", "DELETE", "GET"]

    run = press_ctrl_c(process)
    expect run.stdout.starts_with("Found 2 of 2 parcels.\n")
    expect has_row(run, "bag-2 York 5 found B") and journal_lines().last() == done_line("s2", ["B"])
  })
}

test "the rules hold if the program is killed while a SIGTERM is ending the hunt" {
  with_depots(() => {
    check_rules(samples.small(), 21, deadline => {
      process = start_command(arguments(deadline))
      wait(1m)
      set_peer("depots", :late(1s))
      process.signal(:term)
      wait(2s)
      process.signal(:kill)
      run = result_within(1s, process)
      expect run.exit_code == 137
      run
    })

    expect Peers.searches.values().count(search => search.canceled is not none) == 3
  })
}

// ## While the program is paused

test "a hunt that's paused past its deadline still gets its finds" {
  with_depots(() => {
    set_up(two_quick_bags, offer: 2, crews: 2)
    process = start_command(arguments("70s"))
    wait(3s)
    process.signal(:stop)
    wait(77s)
    process.signal(:cont)
    run = result_within(5s, process)
    expect run.exit_code == 0 and run.stdout.starts_with("Found 2 of 2 parcels.\n")
    expect run.stderr.lines().all(line => line.contains(": searching") or line.contains(": found"))
  })
}

type SecondsFromEnd = Int where -8 <= it <= 3
type PauseSeconds = Int where 2 <= it <= 90
type Lag = quick | slow | slow_and_terse | hung

test "the cancellations get four seconds and the report takes five, whenever the hunt is paused" (
  is_interrupted: Bool,
  begins: SecondsFromEnd,
  lasts: PauseSeconds,
  lag: Lag,
) {
  set_time_limit(120s)
  with_depots(() => {
    for place in ["bag-1", "bag-2"] { Peers.hides_end_from_polls.add(place) }
    end = Clock.monotonic() + 70s
    set_up(two_quick_bags, offer: 2, crews: 2)
    process = start_command(arguments(if is_interrupted { "1h" } else { "70s" }))
    wait(61s)

    // A slow service needs nearly all of the four seconds, for one call or for two.
    Peers.cancels_tersely = lag is :slow_and_terse
    set_peer(
      "depots",
      response: match lag {
        :quick => :ok
        :slow => :slow(3600ms)
        :slow_and_terse => :slow(1800ms)
        :hung => :stall
      },
      optional: true,
    )

    paused = end + 1s * begins + 250ms
    steps: List<(MonotonicTime, unix.SignalKind)> = [
      (paused, :stop),
      (paused + 1s * lasts, :cont),
      (end, :int),
    ]
    for (at, signal) in steps.sorted_by(step => step.0) {
      wait(at - Clock.monotonic())
      if is_interrupted or signal is not :int { process.signal(signal) }
    }

    run = result_within(5s, process)
    (found, warnings) = if lag is :hung { (0, 2) } else { (2, 0) }
    expect run.stdout.starts_with("Found {found} of 2 parcels.\n")
    expect run.stderr.count("wasn't confirmed") == warnings
  })
}
