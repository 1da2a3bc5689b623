// These tests run the real main against fake depots, on a simulated network and clock.
import server/scenarios {
  CommandResult, FakeResponse, Peers, peer_address, read_file, run_command, set_disk_fault,
  set_peer, start_command, wait, write_file,
}
import ./samples {
  PlaceRow, Sketch, bag_and_truck, draft, leeds_and_york, manifest_json, small_json,
  two_bags_and_a_truck,
}
import ./scenes/depots { Conduct, Depots, Trouble, bare, saying }
import ./scenes/journal_rules {
  check_journal_matches, check_offers_can_be_lowered, check_only_sent_requests_are_charged,
  check_requests_are_journaled, check_search_is_accounted_for,
}
import ./scenes/lines {
  both_bags_searched, done_line, end_line, journal_lines, rejected_line, request_line,
}
import ./scenes/rules {
  check_leads_follow_from_answers, check_offers_are_kept, check_which_searches_are_free,
}
import ./scenes/runs {
  HuntMinutes, NameRow, Percent, Seconds, arguments, carry_on, cut_the_power, has_row, hunt_for,
  interrupt_after, one_bag, press_ctrl_c, result_within, results, rows_under, run_idle, set_up,
  start_with_journal, two_bags, warning,
}

with scenarios
with Peers = Depots {}

pub fn with_depots(scene: fn()) {
  _ = peer_address("depots")  // This creates the service, so that a test can break it.
  scenarios.run(main, autostart: false, files: [("lost.json", small_json)], scene)
}

test "searches run side by side, and the hunt ends when the last parcel is found" {
  with_depots(() => {
    Peers.hide("cage-1", ["A", "B", "C"])
    Peers.hide("bag-2", ["D"])
    started = Clock.monotonic()
    run = hunt_for("2h")
    expect run.exit_code == 0 and run.stdout.starts_with("Found 4 of 4 parcels.\n")
    expect has_row(run, "D bag-2 Leeds") and has_row(run, "truck-1 York 20 no longer needed")

    // The truck's search outlives C's find, because D needs it.
    expect Peers.timeline() == ["00 bag-1", "00 cage-1", "00 truck-1, canceled 18", "10 bag-2"]
    expect Clock.monotonic() - started < 20m
  })
}

test "a report that nobody reads is an error" {
  with_depots(() => {
    process = start_command(arguments("1h"))
    process.close_output()
    expect process.wait_for_exit(2h) == 3
  })
}

test "with no time, it lists the leads and calls nobody" {
  with_depots(() => {
    run = hunt_for("0s --leads 1")
    expect has_row(run, "cage-1 Leeds 1.50 never requested A, B, C")
    expect not run.stdout.contains("0.83") and Peers.searches.is_empty()
  })
}

// The whole report of a hunt that requests nothing. `leads` and `missing` follow their titles.
fn idle_report(parcels: Int, leads: Str, missing: Str, minutes: Str) -> Text {
  """
    Found 0 of {parcels} parcels.

    Parcels found: none

    Places checked: none

    Searches that weren't finished: none

    Best remaining leads{leads}

    Still missing{missing}

    Depot minutes
      depot  offered  requested  left
      {minutes}

    """
}

test "with no time, the report has the first of two equal leads and all that's missing" {
  with_depots(() => {
    bags: List<Str> = ["L bag-1 5 B", "L bag-2 5 B C D E", "L bag-3 5 A B C E"]
    write_file("lost.json", manifest_json(offer: 5, bags))
    leads = """

        place  depot  score  last search      could hold
        bag-2  L       2.09  never requested  B, C, D, E
      """
    missing = """

        parcel  held by
        A       bag-3
        B       bag-1, bag-2, bag-3
        C       bag-2, bag-3
        D       bag-2
        E       bag-2, bag-3
      """
    stdout = idle_report(5, leads, missing, "L            5          0     5")
    expect hunt_for("0s --leads 1") == CommandResult { exit_code: 1, stdout }
  })
}

test "if no search fits the offer or the deadline, it lists the leads and calls nobody" {
  with_depots(() => {
    (offer, deadline, minutes) = each(
      (4, "2h", "Leeds        4          0     4"),
      (30, "4m", "Leeds       30          0    30"),
    )
    places: List<Str> = ["Leeds bag-1 5 A", "Leeds truck-1 15 A B"]
    write_file("lost.json", manifest_json(offer, places, crews: 2))
    leads = """

        place    depot  score  last search      could hold
        truck-1  Leeds   1.17  never requested  A, B
        bag-1    Leeds   0.25  never requested  A
      """
    missing = "\n  parcel  held by\n  A       bag-1, truck-1\n  B       truck-1"
    stdout = idle_report(2, leads, missing, minutes)
    expect hunt_for(deadline) == CommandResult { exit_code: 1, stdout }
    expect Peers.requests.is_empty()
  })
}

test "with no parcel lost, it succeeds and calls nobody" {
  with_depots(() => {
    write_file("lost.json", manifest_json(offer: 30, ["Leeds bag-1 5"]))
    stdout = idle_report(0, ": none", ": none", "Leeds       30          0    30")
    expect hunt_for("2h") == CommandResult { exit_code: 0, stdout } and Peers.requests.is_empty()
  })
}

test "it asks about a search every five seconds, or as often as it's told" {
  with_depots(() => {
    (option, seconds) = each(("", 5), ("--poll 1m", 60))
    Peers.takes["bag-1"] = 1s
    Peers.hide("bag-1", ["A"])
    process = start_command("lost.json --service {peer_address("depots")} --deadline 9m {option}")
    wait(1s * (seconds - 1))
    expect not process.stderr().contains("found A")
    wait(2s)
    expect process.stderr().contains("found A")
    expect process.wait_for_exit(10m) == 1
  })
}

test "a wrong option or manifest is refused" {
  with_depots(() => {
    expect run_command("lost.json --service ftp://x --deadline 1h").exit_code == 2
    expect run_command("lost.json --service http://x --deadline 1h --poll 0s").exit_code == 2
    expect run_command("lost.json --service http://x --deadline=-1s").exit_code == 2
    expect run_command("x --service http://x --deadline 1h")
      == CommandResult { exit_code: 2, stderr: "parcel-hunt: \"x\": no such file or folder\n" }

    write_file("lost.json", small_json.replace(`"name": "B"`, `"name": "A"`))
    expect hunt_for("1h")
      == CommandResult { exit_code: 2, stderr: "parcel-hunt: A is listed twice in parcels\n" }
  })
}

test "a finished hunt's journal gives the same report again, with no call" {
  with_depots(() => {
    set_up(two_bags, offer: 10)
    first = carry_on()
    expect first.exit_code == 0 and journal_lines() == both_bags_searched()

    calls = Peers.calls.size
    expect carry_on() == CommandResult { stdout: first.stdout } and Peers.calls.size == calls
  })
}

test "each end has its line, with the depot's whole list" {
  with_depots(() => {
    write_file("lost.json", manifest_json(offer: 5, one_bag))
    Peers.reports["bag-1"] = ["Z", "A", "A"]
    conduct = each(Conduct.on_time, :declines, :abandons, :silent)
    if conduct is :declines { Peers.declines.add("bag-1") }
    if conduct is :abandons { Peers.abandons.add("bag-1") }
    if conduct is :silent { Peers.takes["bag-1"] = 24h }
    first = carry_on("6m")
    end = match conduct {
      :on_time => done_line("s1", ["Z", "A", "A"])
      :silent => end_line("s1", "canceled")
      else => end_line("s1", "declined")
    }

    expect journal_lines() == [request_line("s1", "bag-1"), end]
    expect carry_on().stdout == first.stdout
  })
}

test "a refusal stops a depot for one run only, and costs it no minutes" {
  with_depots(() => {
    set_up(two_bags, offer: 10)
    set_peer("depots", :status(403))
    first = carry_on()
    expect first.exit_code == 1 and has_row(first, "Leeds 10 0 10")
    expect journal_lines()
      == [request_line("s1", "bag-1"), rejected_line("s1", 403, is_charged: false)]

    set_peer("depots", :ok)
    run = carry_on()
    expect run.exit_code == 0 and results(run) == ["bag-1: found A", "bag-2: found B"]
    expect has_row(run, "bag-1 Leeds 0 rejected (403)") and has_row(run, "Leeds 10 10 0")
  })
}

test "a raised offer isn't spent on a place that came up empty" {
  with_depots(() => {
    set_up(two_bags, offer: 5)
    Peers.reports["bag-1"] = []
    _ = carry_on()

    set_up(two_bags, offer: 15)
    run = carry_on()
    expect run.exit_code == 1 and Peers.timeline() == ["00 bag-1", "05 bag-2"]
    expect has_row(run, "B bag-2 Leeds") and has_row(run, "Leeds 15 10 5")
    expect rows_under(run, "Best remaining leads").map(row => row.join(" "))
      == ["bag-1 Leeds 0.20 found nothing A"]
  })
}

test "a new line follows the last whole one, on a line of its own" {
  with_depots(() => {
    set_up(two_bags, offer: 10)
    tail = each("", "\n", "\n\{\"id\":\"s2\",\"dep", "{Char(u8(0))}")
    write_file("hunt.jsonl", "{request_line("s1", "bag-1")}\n{done_line("s1", ["A"])}{tail}")
    run = carry_on()
    expect run.exit_code == 0 and journal_lines() == both_bags_searched()
    expect run.stderr.contains("cut off") == tail.contains("dep")
  })
}

test "a search whose request line can't be saved isn't sent or charged" {
  with_depots(() => {
    set_up(two_bags, offer: 10, crews: each(1, 2))
    write_file("hunt.jsonl", "")
    set_disk_fault(each(scenarios.DiskFault.full, :error))
    run = carry_on()
    expect run.exit_code == 3 and run.stderr.contains("the journal couldn't be written: hunt.jsonl")
    expect Peers.calls.is_empty() and has_row(run, "Leeds 10 0 10")
    expect has_row(run, "bag-1 Leeds 0.50 never requested A") and journal_lines().is_empty()
  })
}

test "a line that can't be written ends the hunt at once, and cancels the other searches" {
  with_depots(() => {
    set_up(two_bags, offer: 10, crews: 2)
    Peers.takes["bag-2"] = 24h
    process = start_with_journal()
    wait(1m)
    set_disk_fault(:full)
    run = result_within(5m, process)
    expect run.exit_code == 3 and run.stdout.starts_with("Found 1 of 2")
    expect Peers.timeline() == ["00 bag-1", "00 bag-2, canceled 5"]
  })
}

test "after a kill or a power cut, the open search is picked up and not requested again" {
  with_depots(() => {
    set_up(two_bags, offer: 10)
    process = start_with_journal()
    wait(1s)
    if each(true, false) { process.signal(:kill) } else { cut_the_power() }
    expect process.wait_for_exit(1s) == 137
    expect journal_lines() == [request_line("s1", "bag-1")]

    run = carry_on()
    expect run.exit_code == 0 and has_row(run, "Leeds 10 10 0")
    expect Peers.methods_for(Peers.calls[0].1).count(method => method == "PUT") == 1
    expect Peers.timeline() == ["00 bag-1", "05 bag-2"] and journal_lines() == both_bags_searched()

    calls = Peers.calls.size
    expect carry_on() == CommandResult { stdout: run.stdout } and Peers.calls.size == calls
  })
}

test "a picked-up search that the service doesn't know is canceled, and its place tried again" {
  with_depots(() => {
    set_up(two_bags, offer: 15)
    write_file("hunt.jsonl", "{request_line("s1", "bag-1")}\n\{\"id\":\"s1\",\"sta")
    run = carry_on()
    expect Peers.calls[0].1 == "s1" and Peers.methods_for("s1") == ["GET", "DELETE"]
    expect run.exit_code == 0 and has_row(run, "bag-1 Leeds 5 no answer")
    expect has_row(run, "Leeds 15 15 0")
      and journal_lines() == [
        request_line("s1", "bag-1"),
        end_line("s1", "canceled"),
        request_line("s2", "bag-1"),
        done_line("s2", ["A"]),
        request_line("s3", "bag-2"),
        done_line("s3", ["B"]),
      ]
  })
}

test "a search whose cancellation wasn't confirmed has no end line, and counts in the next run" {
  with_depots(() => {
    set_up(two_bags, offer: 10)
    process = start_with_journal()
    wait(1s)
    Peers.back_at = Clock.monotonic() + 10m
    wait(1m)
    run = press_ctrl_c(process)
    expect run.exit_code == 130 and run.stderr.contains("may still be searching")
    expect journal_lines() == [request_line("s1", "bag-1")]

    wait(10m)
    expect has_row(carry_on(), "A bag-1 Leeds") and Peers.orders_for("bag-1").size == 1
  })
}

test "an end that can't be written stops the hunt, and the next run picks that search up" {
  with_depots(() => {
    set_up(two_bags, offer: 10)
    process = start_with_journal()
    wait(1s)
    set_disk_fault(:full)
    first = result_within(6m, process)
    expect first.exit_code == 3 and Peers.timeline() == ["00 bag-1"]
    expect has_row(first, "A bag-1 Leeds") and has_row(first, "Leeds 10 5 5")

    set_disk_fault(:ok)
    run = carry_on()
    expect run.exit_code == 0 and has_row(run, "Leeds 10 10 0")
    expect journal_lines() == both_bags_searched()
  })
}

test "a picked-up search holds its crew until it's acknowledged, and can then become overdue" {
  with_depots(() => {
    set_up(two_bags, offer: 15)
    Peers.takes["bag-1"] = 24h
    process = start_with_journal()
    wait(1s)
    process.signal(:kill)
    Peers.back_at = Clock.monotonic() + 30m
    _ = carry_on()
    expect Peers.timeline() == ["00 bag-1, canceled 60", "40 bag-2"]
  })
}

test "a picked-up search is canceled at once if no missing parcel needs it, or no time is left" {
  with_depots(() => {
    (held, deadline, words) = each(("", "1h", "no longer needed"), ("A", "1us", "no answer"))
    write_file("lost.json", manifest_json(offer: 5, ["Leeds bag-1 5 {held}"]))
    write_file("hunt.jsonl", request_line("s1", "bag-1"))
    expect has_row(carry_on(deadline), "bag-1 Leeds 5 {words}")
    expect Peers.methods_for("s1") == ["DELETE"]
    expect journal_lines() == [request_line("s1", "bag-1"), end_line("s1", "canceled")]
  })
}

test "a place isn't requested again while its picked-up search may still be running" {
  with_depots(() => {
    set_up(two_bags, offer: 30)
    Peers.takes["bag-1"] = 24h
    process = start_with_journal()
    wait(1s)
    process.signal(:kill)
    for method in ["GET", "DELETE"] { Peers.script(method, "bag-1", [bare(403)]) }
    run = carry_on()
    expect run.stderr.contains("bag-1: the cancellation wasn't confirmed")
    expect journal_lines()
      == [request_line("s1", "bag-1"), request_line("s2", "bag-2"), done_line("s2", ["B"])]
  })
}

test "a second hunt is kept out, a look is let in, and neither disturbs the first" {
  with_depots(() => {
    set_up(two_bags, offer: 10)
    first = start_with_journal()
    wait(1s)
    stderr = "parcel-hunt: hunt.jsonl: another hunt is using it\n"
    expect carry_on() == CommandResult { exit_code: 2, stderr }
    look = carry_on("0s")
    expect has_row(look, "bag-1 Leeds 5 no answer") and has_row(look, "Leeds 10 5 5")
    expect Peers.calls.size == 1
    expect first.wait_for_exit(1h) == 0 and journal_lines() == both_bags_searched()
  })
}

test "a line that's typed in during a hunt is kept, and ends the hunt before it spends more" {
  with_depots(() => {
    set_up(two_bags, offer: 10)
    process = start_with_journal()
    wait(1s)
    so_far = read_file("hunt.jsonl") else panic("it has a request line")
    edited = "{so_far}{request_line("phone-1", "bag-2")}\n"
    write_file("hunt.jsonl", edited)
    expect process.wait_for_exit(6m) == 3 and Peers.timeline() == ["00 bag-1"]
    expect read_file("hunt.jsonl") == edited
  })
}

test "with no time, a missing journal counts as empty and isn't created" {
  with_depots(() => {
    expect carry_on("0s") == hunt_for("0s") and read_file("hunt.jsonl") is none
  })
}

test "a journal that can't be opened is refused" {
  with_depots(() => {
    write_file("folder/file", "")
    (deadline, path) = each(("1h", "folder"), ("0s", "folder"), ("1h", "nowhere/hunt.jsonl"))
    run = hunt_for("{deadline} --journal {path}")
    expect run.exit_code == 2 and run.stdout == "" and run.stderr.contains(path)
    expect Peers.calls.is_empty()
  })
}

test "a rejected search's minutes go to the next place, with or without a journal" {
  with_depots(() => {
    set_up(two_bags, offer: 5)
    Peers.script("PUT", "bag-1", [bare(422)])
    run = hunt_for(each("1h", "1h --journal hunt.jsonl"))
    expect Peers.first_request_for("bag-1").calls.map(call => call.status) == [422, 404]
    expect Peers.requests.size == 2 and has_row(run, "B bag-2 Leeds")
    expect rows_under(run, "Best remaining leads").map(row => row.join(" "))
      == ["bag-1 Leeds 0.50 rejected (422) A"]
    expect has_row(run, "Leeds 5 5 0") and run.exit_code == 1
  })
}

test "a declined search keeps its minutes" {
  with_depots(() => {
    set_up(two_bags, offer: 5)
    Peers.declines.add("bag-1")
    run = hunt_for("1h")
    expect Peers.requests.size == 1 and has_row(run, "Leeds 5 5 0") and run.exit_code == 1
  })
}

test "a request that reached its depot keeps its minutes, though its repeat is rejected" {
  with_depots(() => {
    set_up(two_bags, offer: 5)
    Peers.back_at = Clock.monotonic() + 10s
    Peers.works_while_out = true
    Peers.script("PUT", "bag-1", [bare(422)])
    to_delete = each(none, some(403), some(404))
    if to_delete is some(status) { Peers.script("DELETE", "bag-1", [bare(status)]) }

    run = carry_on()
    expect Peers.requests.size == 1 and has_row(run, "bag-1 Leeds 5 rejected (422)")
    expect run.stderr.contains("bag-1: an earlier try may have reached the depot")
    end: List<Text> = if to_delete == 403 {
      []
    } else {
      [rejected_line("s1", 422, is_charged: true)]
    }

    expect journal_lines() == [request_line("s1", "bag-1")] + end
  })
}

test "the minutes come back if the earlier tries were turned away too, or never connected" {
  with_depots(() => {
    set_up(two_bags, offer: 5)
    Peers.script("PUT", "bag-1", [bare(422)])
    set_peer("depots", each(scenarios.PeerResponse.down, :status(429), :status(408)))
    process = start_with_journal()
    wait(1m)
    set_peer("depots", :ok)
    run = result_within(1h, process)
    expect run.exit_code == 1 and run.stderr.contains("bag-1: still trying")
    expect journal_lines() == [
      request_line("s1", "bag-1"),
      rejected_line("s1", 422, is_charged: false),
      request_line("s2", "bag-2"),
      done_line("s2", ["B"]),
    ]
  })
}

test "a rejected search that's canceled at a signal still gives its minutes back" {
  with_depots(() => {
    set_up(two_bags, offer: 5)
    Peers.script("PUT", "bag-1", [bare(422)])
    Peers.script("DELETE", "bag-1", [bare(503)])
    run = interrupt_after(10s)
    expect run.exit_code == 130 and run.stderr.contains("may still be searching")
    expect has_row(run, "Leeds 5 0 5")
    expect journal_lines()
      == [request_line("s1", "bag-1"), rejected_line("s1", 422, is_charged: false)]
  })
}

test "a rejected search stays charged if its end line can't be written, as it does in the journal" {
  with_depots(() => {
    set_up(two_bags, offer: 5)
    Peers.script("PUT", "bag-1", [bare(422)])
    Peers.script("DELETE", "bag-1", [bare(503)])
    process = start_with_journal()
    wait(10s)
    set_disk_fault(:full)
    run = result_within(1m, process)
    expect run.exit_code == 3 and Peers.requests.size == 1
    expect has_row(run, "bag-1 Leeds 5 rejected (422)") and has_row(run, "Leeds 5 5 0")
    expect has_row(carry_on("0s"), "Leeds 5 5 0")
  })
}

// The run has left bag-1's search open and charged, and the next one gets its find with no PUT.
fn check_find_is_picked_up(run: CommandResult) {
  expect run.stderr.contains(warning) and has_row(run, "Leeds 5 5 0")
  expect journal_lines() == [request_line("s1", "bag-1")]

  Peers.scripts.clear()
  calls = Peers.calls.size
  next = carry_on()
  expect next.exit_code == 0 and has_row(next, "A bag-1 Leeds") and has_row(next, "Leeds 5 5 0")
  expect Peers.calls[calls..].all(((method, _)) => method == "GET")
}

test "a rejected search that's said to be searching stays charged, and is picked up" {
  with_depots(() => {
    set_up(one_bag, offer: 5)
    Peers.script("PUT", "bag-1", [bare(409)], begins_anyway: true)
    Peers.script("DELETE", "bag-1", [saying(:searching)])
    run = interrupt_after(3s)
    expect has_row(run, "bag-1 Leeds 5 rejected (409)")
    check_find_is_picked_up(run)
  })
}

test "a rejected search that was said to be searching stays charged once it's canceled" {
  with_depots(() => {
    set_up(one_bag, offer: 5)
    Peers.script("PUT", "bag-1", [bare(409)], begins_anyway: true)
    Peers.script("DELETE", "bag-1", [saying(:searching), each(saying(:canceled), bare(404))])
    run = interrupt_after(each(500ms, 3s))
    expect has_row(run, "bag-1 Leeds 5 rejected (409)") and not run.stderr.contains(warning)
    expect run.stderr.count("so it stays charged") == 1
    expect journal_lines()
      == [request_line("s1", "bag-1"), rejected_line("s1", 409, is_charged: true)]
  })
}

test "a search that's rejected after a 502, and can't be canceled, is picked up" {
  with_depots(() => {
    set_up(one_bag, offer: 5)
    Peers.script("PUT", "bag-1", [bare(502), bare(403)], begins_anyway: true)
    for method in ["GET", "DELETE"] { Peers.script(method, "bag-1", [bare(403)]) }
    run = carry_on()
    expect run.exit_code == 1 and has_row(run, "bag-1 Leeds 5 rejected (403)")
    check_find_is_picked_up(run)
  })
}

test "a 204 doesn't confirm a cancellation if no GET says how the search ended" {
  with_depots(() => {
    set_up(one_bag, offer: 5)
    Peers.script("DELETE", "bag-1", [bare(204)])
    Peers.script("GET", "bag-1", [each(bare(503), saying(:searching), bare(204))])
    check_find_is_picked_up(interrupt_after(3s))
  })
}

test "a request that never connects costs nothing, and the next run makes it again" {
  with_depots(() => {
    set_up(one_bag, offer: 5)
    set_peer("depots", :down)
    first = interrupt_after(3s)
    expect has_row(first, "bag-1 Leeds 0 not sent") and has_row(first, "Leeds 5 0 5")
    expect not first.stderr.contains(warning)

    set_peer("depots", :ok)
    run = carry_on()
    expect run.exit_code == 0 and has_row(run, "Leeds 5 5 0")
    expect has_row(run, "bag-1 Leeds 0 not sent")
    expect journal_lines() == [
      request_line("s1", "bag-1"),
      end_line("s1", "unsent"),
      request_line("s2", "bag-1"),
      done_line("s2", ["A"]),
    ]
  })
}

test "a search that was picked up, or sent once, isn't taken for unsent when nothing listens" {
  with_depots(() => {
    set_up(one_bag, offer: 5)
    to_first_try = each(none, some(503), some(429))
    if to_first_try is some(status) {
      Peers.script("PUT", "bag-1", [bare(status)], begins_anyway: true)
    } else {
      write_file("hunt.jsonl", "{request_line("s1", "bag-1")}\n")
      set_peer("depots", :down)
    }

    process = start_with_journal()
    wait(1s)
    set_peer("depots", :down)
    wait(1m)
    run = press_ctrl_c(process)
    expect has_row(run, "bag-1 Leeds 5 no answer") and run.stderr.contains(warning)
    expect journal_lines() == [request_line("s1", "bag-1")]
  })
}

test "a refusal that comes while request lines are being saved costs nothing" {
  set_time_limit(120s)
  with_depots(() => {
    bags = List.filled_by(10, row => "Leeds bag-{row} 5 parcel{row}")
    write_file("lost.json", manifest_json(offer: 50, bags.map(bag => bag[..]), crews: 10))
    set_peer("depots", :status(404))
    set_disk_fault(:slow(each(0ms, 1ms, 5ms, 50ms)), optional: true)
    run = carry_on()
    for row in rows_under(run, "Searches that weren't finished") {
      expect row[2..].join(" ") is "0 rejected (404)" | "0 not sent"
    }

    expect has_row(run, "Leeds 50 0 50") and carry_on("0s").stdout == run.stdout
  })
}

test "a run starts from the journal's finds, finished searches and minutes" {
  with_depots(() => {
    lines: List<Text> = [
      request_line("s1", "bag-1"),
      done_line("s1", ["A"]),
      request_line("s2", "bag-2"),
      done_line("s2", []),
    ]
    stdout = """
      Found 1 of 3 parcels.

      Parcels found
        parcel  place  depot
        A       bag-1  Leeds

      Places checked
        place  depot  minutes  result
        bag-1  Leeds        5  found A
        bag-2  Leeds        5  found nothing

      Searches that weren't finished: none

      Best remaining leads
        place    depot  score  last search      could hold
        truck-1  York    1.00  never requested  B, C
        bag-1    Leeds   0.43  found A          B
        bag-2    Leeds   0.08  found nothing    C

      Still missing
        parcel  held by
        B       bag-1, truck-1
        C       bag-2, truck-1

      Depot minutes
        depot  offered  requested  left
        Leeds       30         10    20
        York        20          0    20

      """
    expect run_idle(two_bags_and_a_truck(), lines, "0s") == CommandResult { exit_code: 1, stdout }
  })
}

test "searches are listed in the order of their requests, and worded in that of their ends" {
  with_depots(() => {
    places: List<Str> = [
      "Leeds bag-1 5 A B",
      "Leeds bag-2 5 A",
      "Leeds cage-1 10 A",
      "York bag-3 5 B",
      "York cage-2 10 C",
      "York truck-1 20 C",
    ]
    lost = draft(offer: 40, places, crews: 3).offering("York", 45).json()
    lines: List<Text> = [
      request_line("s1", "bag-1"),
      request_line("s2", "bag-2"),
      request_line("s3", "cage-1", 10),
      request_line("s4", "bag-3", 5, "York"),
      request_line("s5", "cage-2", 10, "York"),
      request_line("s6", "truck-1", 20, "York"),
      end_line("s4", "canceled"),
      end_line("s5", "declined"),
      rejected_line("s6", 403, is_charged: true),
      done_line("s2", ["Z", "A"]),
      end_line("s3", "canceled"),
      done_line("s1", ["A", "B"]),
    ]
    stdout = """
      Found 2 of 3 parcels.

      Parcels found
        parcel  place  depot
        A       bag-2  Leeds
        B       bag-1  Leeds

      Places checked
        place  depot  minutes  result
        bag-1  Leeds        5  found B; also reported A
        bag-2  Leeds        5  found A

      Searches that weren't finished
        place    depot  minutes  reason
        cage-1   Leeds       10  no longer needed
        bag-3    York         5  no answer
        cage-2   York        10  declined
        truck-1  York        20  rejected (403)

      Best remaining leads
        place    depot  score  last search     could hold
        cage-2   York    0.33  declined        C
        truck-1  York    0.33  rejected (403)  C

      Still missing
        parcel  held by
        C       cage-2, truck-1

      Depot minutes
        depot  offered  requested  left
        Leeds       40         20    20
        York        45         35    10

      """
    expect run_idle(lost, lines, "0s") == CommandResult { exit_code: 1, stdout }
  })
}

test "with no time, a search whose end was cut off has no answer, and may still be running" {
  with_depots(() => {
    lines: List<Text> = [
      request_line("s1", "bag-2"),
      done_line("s1", []),
      request_line("s2", "bag-1"),
    ]
    stdout = """
      Found 0 of 3 parcels.

      Parcels found: none

      Places checked
        place  depot  minutes  result
        bag-2  Leeds        5  found nothing

      Searches that weren't finished
        place  depot  minutes  reason
        bag-1  Leeds        5  no answer

      Best remaining leads
        place    depot  score  last search      could hold
        truck-1  York    1.71  never requested  A, B, C
        bag-1    Leeds   0.67  no answer        A, B
        bag-2    Leeds   0.06  found nothing    C

      Still missing
        parcel  held by
        A       bag-1, truck-1
        B       bag-1, truck-1
        C       bag-2, truck-1

      Depot minutes
        depot  offered  requested  left
        Leeds       30         10    20
        York        20          0    20

      """
    stderr = "{cut_off_notice(4)}{warning}, so the depot may still be searching\n"
    cut_off = `{"id":"s2","status":"done","found":["A"`
    expect run_idle(two_bags_and_a_truck(), lines, "0s", tail: "\n{cut_off}")
      == CommandResult { exit_code: 1, stdout, stderr }
  })
}

fn declined_truck_and_empty_bag() -> List<Text> {
  [
    request_line("s1", "truck-1", 20),
    end_line("s1", "declined"),
    request_line("s2", "bag-1"),
    done_line("s2", []),
  ]
}

test "a declined place isn't tried again if the offer has too little left" {
  with_depots(() => {
    stdout = """
      Found 0 of 2 parcels.

      Parcels found: none

      Places checked
        place  depot  minutes  result
        bag-1  Leeds        5  found nothing

      Searches that weren't finished
        place    depot  minutes  reason
        truck-1  Leeds       20  declined

      Best remaining leads
        place    depot  score  last search    could hold
        truck-1  Leeds   1.28  declined       A, B
        bag-1    Leeds   0.08  found nothing  A

      Still missing
        parcel  held by
        A       bag-1, truck-1
        B       truck-1

      Depot minutes
        depot  offered  requested  left
        Leeds       30         25     5

      """
    expect run_idle(bag_and_truck(offer: 30), declined_truck_and_empty_bag(), "2h")
      == CommandResult { exit_code: 1, stdout }
  })
}

test "a search that was typed in counts, even with no newline" {
  with_depots(() => {
    lines: List<Text> = [
      request_line("s1", "bag-1"),
      done_line("s1", ["A"]),
      "",
      request_line("phone-1", "truck-1", 20),
      done_line("phone-1", ["B"]),
    ]
    stdout = """
      Found 2 of 2 parcels.

      Parcels found
        parcel  place    depot
        A       bag-1    Leeds
        B       truck-1  Leeds

      Places checked
        place    depot  minutes  result
        bag-1    Leeds        5  found A
        truck-1  Leeds       20  found B

      Searches that weren't finished: none

      Best remaining leads: none

      Still missing: none

      Depot minutes
        depot  offered  requested  left
        Leeds       25         25     0

      """
    expect run_idle(bag_and_truck(offer: 25), lines, "2h", tail: "") == CommandResult { stdout }
  })
}

test "a journal with more minutes than a depot offers is refused" {
  with_depots(() => {
    tail = each("\n", "", "\n\{\"id")
    stderr = "parcel-hunt: hunt.jsonl: it has more minutes for Leeds than the manifest offers\n"
    expect run_idle(bag_and_truck(offer: 24), declined_truck_and_empty_bag(), "2h", tail)
      == CommandResult { exit_code: 2, stderr }
  })
}

test "a journal that ends a search twice, or has the wrong minutes, is refused" {
  with_depots(() => {
    (rest, deadline, why): (List<Text>, Str, Str) = each(
      ([done_line("s1", ["A"])], "0s", "s1 has already ended"),
      (
        [request_line("s2", "truck-1", 15), done_line("s2", [])],
        "2h",
        "in the manifest, truck-1 takes 20 min at Leeds",
      ),
    )
    lines = [request_line("s1", "bag-1"), done_line("s1", [])] + rest
    expect run_idle(bag_and_truck(offer: 30), lines, deadline)
      == CommandResult { exit_code: 2, stderr: "parcel-hunt: hunt.jsonl: line 3: {why}\n" }
  })
}

test "a rejected search keeps its charge unless its line says otherwise" {
  with_depots(() => {
    lines: List<Text> = [
      request_line("s1", "bag-1"),
      request_line("s2", "truck-1", 20, "York"),
      rejected_line("s1", 403, is_charged: false),
      rejected_line("s2", 403, is_charged: true),
    ]
    stdout = """
      Found 0 of 2 parcels.

      Parcels found: none

      Places checked: none

      Searches that weren't finished
        place    depot  minutes  reason
        bag-1    Leeds        0  rejected (403)
        truck-1  York        20  rejected (403)

      Best remaining leads
        place    depot  score  last search      could hold
        truck-1  York    1.00  rejected (403)   A, B
        bag-1    Leeds   0.25  rejected (403)   A
        bag-2    Leeds   0.25  never requested  B

      Still missing
        parcel  held by
        A       bag-1, truck-1
        B       bag-2, truck-1

      Depot minutes
        depot  offered  requested  left
        Leeds       10          0    10
        York        20         20     0

      """
    expect run_idle(leeds_and_york(10, 20), lines, "0s") == CommandResult { exit_code: 1, stdout }
  })
}

test "minutes that came back can be spent again, however often they do" {
  with_depots(() => {
    lines: List<Text> = [
      request_line("s1", "bag-1"),
      rejected_line("s1", 404, is_charged: false),
      request_line("s2", "bag-1"),
      rejected_line("s2", 401, is_charged: false),
      request_line("s3", "bag-1"),
      done_line("s3", ["A"]),
      request_line("s4", "bag-2"),
      done_line("s4", ["B"]),
    ]
    stdout = """
      Found 2 of 2 parcels.

      Parcels found
        parcel  place  depot
        A       bag-1  Leeds
        B       bag-2  Leeds

      Places checked
        place  depot  minutes  result
        bag-1  Leeds        5  found A
        bag-2  Leeds        5  found B

      Searches that weren't finished
        place  depot  minutes  reason
        bag-1  Leeds        0  rejected (404)
        bag-1  Leeds        0  rejected (401)

      Best remaining leads: none

      Still missing: none

      Depot minutes
        depot  offered  requested  left
        Leeds       10         10     0
        York        20          0    20

      """
    expect run_idle(leeds_and_york(10, 20), lines, "0s") == CommandResult { stdout }
  })
}

test "an offer can be lowered to nothing if all its minutes came back" {
  with_depots(() => {
    lines: List<Text> = [
      request_line("s1", "truck-1", 20, "York"),
      request_line("s2", "bag-1"),
      rejected_line("s1", 404, is_charged: false),
      done_line("s2", []),
      request_line("s3", "bag-2"),
      end_line("s3", "declined"),
    ]
    stdout = """
      Found 0 of 2 parcels.

      Parcels found: none

      Places checked
        place  depot  minutes  result
        bag-1  Leeds        5  found nothing

      Searches that weren't finished
        place    depot  minutes  reason
        truck-1  York         0  rejected (404)
        bag-2    Leeds        5  declined

      Best remaining leads
        place    depot  score  last search     could hold
        truck-1  York    1.12  rejected (404)  A, B
        bag-2    Leeds   0.25  declined        B
        bag-1    Leeds   0.08  found nothing   A

      Still missing
        parcel  held by
        A       bag-1, truck-1
        B       bag-2, truck-1

      Depot minutes
        depot  offered  requested  left
        Leeds       10         10     0
        York         0          0     0

      """
    expect run_idle(leeds_and_york(10, 0), lines, "0s") == CommandResult { exit_code: 1, stdout }
  })
}

test "an offer can be lowered to what's requested, though more was once open" {
  with_depots(() => {
    lines: List<Text> = [
      request_line("s1", "bag-1"),
      request_line("s2", "bag-2"),
      done_line("s2", ["B"]),
      rejected_line("s1", 422, is_charged: false),
    ]
    stdout = """
      Found 1 of 2 parcels.

      Parcels found
        parcel  place  depot
        B       bag-2  Leeds

      Places checked
        place  depot  minutes  result
        bag-2  Leeds        5  found B

      Searches that weren't finished
        place  depot  minutes  reason
        bag-1  Leeds        0  rejected (422)

      Best remaining leads
        place    depot  score  last search      could hold
        bag-1    Leeds   0.33  rejected (422)   A
        truck-1  York    0.33  never requested  A

      Still missing
        parcel  held by
        A       bag-1, truck-1

      Depot minutes
        depot  offered  requested  left
        Leeds        5          5     0
        York        20          0    20

      """
    expect run_idle(leeds_and_york(5, 20), lines, "0s") == CommandResult { exit_code: 1, stdout }
  })
}

test "a rejected search that kept its charge still counts against the offer" {
  with_depots(() => {
    lines: List<Text> = [
      request_line("s1", "bag-1"),
      rejected_line("s1", 403, is_charged: false),
      request_line("s2", "bag-1"),
      rejected_line("s2", 403, is_charged: true),
      request_line("s3", "bag-2"),
      done_line("s3", ["B"]),
    ]
    stderr = "parcel-hunt: hunt.jsonl: it has more minutes for Leeds than the manifest offers\n"
    expect run_idle(leeds_and_york(5, 20), lines, "0s") == CommandResult { exit_code: 2, stderr }
  })
}

test "only a rejected line may have `charged`, and only as false" {
  with_depots(() => {
    (rest, number): (List<Text>, Int) = each(
      ([`{"id":"s1","status":"declined","charged":false}`], 2),
      ([`{"id":"s1","status":"unsent","charged":false}`], 2),
      (
        [
          request_line("s2", "truck-1", 20, "York"),
          rejected_line("s1", 403, is_charged: false),
          `{"id":"s2","status":"rejected","code":403,"charged":true}`,
        ],
        4,
      ),
    )
    stderr = "parcel-hunt: hunt.jsonl: line {number}: it isn't a search's request or end\n"
    expect run_idle(leeds_and_york(10, 20), [request_line("s1", "bag-1")] + rest, "0s")
      == CommandResult { exit_code: 2, stderr }
  })
}

test "an unsent search is free, and a canceled one isn't" {
  with_depots(() => {
    lines: List<Text> = [
      request_line("s1", "bag-1"),
      request_line("s2", "truck-1", 20, "York"),
      end_line("s1", "unsent"),
      end_line("s2", "canceled"),
    ]
    stdout = """
      Found 0 of 2 parcels.

      Parcels found: none

      Places checked: none

      Searches that weren't finished
        place    depot  minutes  reason
        bag-1    Leeds        0  not sent
        truck-1  York        20  no answer

      Best remaining leads
        place    depot  score  last search      could hold
        truck-1  York    1.00  no answer        A, B
        bag-1    Leeds   0.25  not sent         A
        bag-2    Leeds   0.25  never requested  B

      Still missing
        parcel  held by
        A       bag-1, truck-1
        B       bag-2, truck-1

      Depot minutes
        depot  offered  requested  left
        Leeds       10          0    10
        York        20         20     0

      """
    expect run_idle(leeds_and_york(10, 20), lines, "0s") == CommandResult { exit_code: 1, stdout }
  })
}

test "an unsent search's minutes can be spent again, and it reads so even if it wasn't needed" {
  with_depots(() => {
    lines: List<Text> = [
      request_line("s1", "bag-1"),
      end_line("s1", "unsent"),
      request_line("s2", "bag-1"),
      request_line("s3", "truck-1", 20, "York"),
      request_line("s4", "bag-2"),
      done_line("s2", ["A"]),
      done_line("s4", ["B"]),
      end_line("s3", "unsent"),
    ]
    stdout = """
      Found 2 of 2 parcels.

      Parcels found
        parcel  place  depot
        A       bag-1  Leeds
        B       bag-2  Leeds

      Places checked
        place  depot  minutes  result
        bag-1  Leeds        5  found A
        bag-2  Leeds        5  found B

      Searches that weren't finished
        place    depot  minutes  reason
        bag-1    Leeds        0  not sent
        truck-1  York         0  not sent

      Best remaining leads: none

      Still missing: none

      Depot minutes
        depot  offered  requested  left
        Leeds       10         10     0
        York        20          0    20

      """
    expect run_idle(leeds_and_york(10, 20), lines, "0s") == CommandResult { stdout }
  })
}

test "unsent searches need no room in an offer, and aren't picked up" {
  with_depots(() => {
    lines: List<Text> = [
      request_line("s1", "truck-1", 20, "York"),
      request_line("s2", "bag-2"),
      end_line("s2", "unsent"),
      end_line("s1", "unsent"),
    ]
    stdout = """
      Found 0 of 2 parcels.

      Parcels found: none

      Places checked: none

      Searches that weren't finished
        place    depot  minutes  reason
        truck-1  York         0  not sent
        bag-2    Leeds        0  not sent

      Best remaining leads
        place    depot  score  last search      could hold
        truck-1  York    1.00  not sent         A, B
        bag-1    Leeds   0.25  never requested  A
        bag-2    Leeds   0.25  not sent         B

      Still missing
        parcel  held by
        A       bag-1, truck-1
        B       bag-2, truck-1

      Depot minutes
        depot  offered  requested  left
        Leeds        0          0     0
        York         0          0     0

      """
    expect run_idle(leeds_and_york(0, 0), lines, "2h") == CommandResult { exit_code: 1, stdout }
  })
}

fn cut_off_notice(number: Int) -> Text {
  "parcel-hunt: hunt.jsonl: line {number}: it was cut off, so it's left out\n"
}

test "a mistyped last line is refused and kept, and so is a note that's named as the journal" {
  with_depots(() => {
    lines: List<Text> = each(
      [request_line("s1", "bag-1"), `{"id":"s1","status":"done","found":["A",]}`],
      ["Ring Leeds about bag-1"],
    )
    stderr = "parcel-hunt: hunt.jsonl: line {lines.size}: it isn't a search's request or end\n"
    expect run_idle(leeds_and_york(each(10, 0), 20), lines, each("0s", "2h"), tail: "")
      == CommandResult { exit_code: 2, stderr }
  })
}

test "a line that's cut off in a name with braces is left out, and the user is told" {
  with_depots(() => {
    lines: List<Text> = [
      request_line("s1", "bag-1"),
      `{"id":"s1","status":"done","found":["A","box {7}`,
    ]
    stdout = """
      Found 0 of 2 parcels.

      Parcels found: none

      Places checked: none

      Searches that weren't finished
        place  depot  minutes  reason
        bag-1  Leeds        5  no answer

      Best remaining leads
        place    depot  score  last search      could hold
        truck-1  York    1.00  never requested  A, B
        bag-1    Leeds   0.25  no answer        A
        bag-2    Leeds   0.25  never requested  B

      Still missing
        parcel  held by
        A       bag-1, truck-1
        B       bag-2, truck-1

      Depot minutes
        depot  offered  requested  left
        Leeds       10          5     5
        York        20          0    20

      """
    run = run_idle(leeds_and_york(10, 20), lines, "0s", tail: "")
    expect run.exit_code == 1 and run.stdout == stdout and run.stderr.starts_with(cut_off_notice(2))
  })
}

test "a line that's cut off in a word is left out, once the zeros after it are dropped" {
  with_depots(() => {
    lines: List<Text> = [
      request_line("s1", "truck-1", 20, "York"),
      "",
      `{"id":"s1","status":"rejected","code":403,"charged":fa`,
    ]
    stdout = """
      Found 0 of 2 parcels.

      Parcels found: none

      Places checked: none

      Searches that weren't finished
        place    depot  minutes  reason
        truck-1  York        20  no answer

      Best remaining leads
        place    depot  score  last search      could hold
        truck-1  York    1.00  no answer        A, B
        bag-1    Leeds   0.25  never requested  A
        bag-2    Leeds   0.25  never requested  B

      Still missing
        parcel  held by
        A       bag-1, truck-1
        B       bag-2, truck-1

      Depot minutes
        depot  offered  requested  left
        Leeds       10          0    10
        York        20         20     0

      """
    run = run_idle(leeds_and_york(10, 20), lines, "0s", tail: "{Char(u8(0))}".repeat(3))
    expect run.exit_code == 1 and run.stdout == stdout and run.stderr.starts_with(cut_off_notice(3))
  })
}

test "a journal's search reads `found nothing` only if its list was empty" {
  with_depots(() => {
    lost = manifest_json(offer: 15, ["Leeds bag-1 5 nothing B", "Leeds bag-2 5 B"])
    lines: List<Text> = [
      request_line("s1", "bag-1"),
      done_line("s1", ["nothing"]),
      request_line("s2", "bag-2"),
      done_line("s2", ["Z"]),
      request_line("s3", "bag-1"),
      done_line("s3", ["nothing"]),
    ]
    stdout = """
      Found 1 of 2 parcels.

      Parcels found
        parcel   place  depot
        nothing  bag-1  Leeds

      Places checked
        place  depot  minutes  result
        bag-1  Leeds        5  found "nothing"
        bag-2  Leeds        5  found nothing new
        bag-1  Leeds        5  found nothing new

      Searches that weren't finished: none

      Best remaining leads
        place  depot  score  last search        could hold
        bag-1  Leeds   0.31  found nothing new  B
        bag-2  Leeds   0.14  found nothing new  B

      Still missing
        parcel  held by
        B       bag-1, bag-2

      Depot minutes
        depot  offered  requested  left
        Leeds       15         15     0

      """
    expect run_idle(lost, lines, "2h") == CommandResult { exit_code: 1, stdout }
  })
}

test "a name that's repeated counts once, and a find counts in a place that never held it" {
  with_depots(() => {
    places: List<Str> = ["Leeds bag-1 5 B", "Leeds bag-2 5 B", "York cage-1 10 A"]
    var lost = draft(offer: 30, places).offering("York", 0)
    lost.parcels[1].held_by.push("bag-1")
    lost.add_parcel("C", held_by: [])
    lines: List<Text> = [request_line("s1", "bag-2"), done_line("s1", ["A", "A"])]
    stdout = """
      Found 1 of 3 parcels.

      Parcels found
        parcel  place  depot
        A       bag-2  Leeds

      Places checked
        place  depot  minutes  result
        bag-2  Leeds        5  found A

      Searches that weren't finished: none

      Best remaining leads
        place  depot  score  last search      could hold
        bag-2  Leeds   0.53  found A          B
        bag-1  Leeds   0.24  never requested  B

      Still missing
        parcel  held by
        B       bag-1, bag-2
        C

      Depot minutes
        depot  offered  requested  left
        Leeds       30          5    25
        York         0          0     0

      """
    expect run_idle(lost.json(), lines, "0s") == CommandResult { exit_code: 1, stdout }
  })
}

test "of eleven equal leads that don't fit the offer, the manifest's first ten are listed" {
  with_depots(() => {
    bags = List.filled_by(11, row => "Leeds bag-{11 - row} 5 A")
    var lost = draft(offer: 4, bags.map(bag => bag[..]))
    lost.parcels[0].held_by.reverse()
    write_file("lost.json", lost.json())
    stdout = """
      Found 0 of 1 parcel.

      Parcels found: none

      Places checked: none

      Searches that weren't finished: none

      Best remaining leads
        place   depot  score  last search      could hold
        bag-11  Leeds   0.08  never requested  A
        bag-10  Leeds   0.08  never requested  A
        bag-9   Leeds   0.08  never requested  A
        bag-8   Leeds   0.08  never requested  A
        bag-7   Leeds   0.08  never requested  A
        bag-6   Leeds   0.08  never requested  A
        bag-5   Leeds   0.08  never requested  A
        bag-4   Leeds   0.08  never requested  A
        bag-3   Leeds   0.08  never requested  A
        bag-2   Leeds   0.08  never requested  A

      Still missing
        parcel  held by
        A       bag-1, bag-2, bag-3, bag-4, bag-5, bag-6, bag-7, bag-8, bag-9, bag-10, bag-11

      Depot minutes
        depot  offered  requested  left
        Leeds        4          0     4

      """
    expect hunt_for("2h") == CommandResult { exit_code: 1, stdout } and Peers.calls.is_empty()
  })
}

test "a typed journal may have a byte order mark and CRLF, and zeros for its last newline" {
  with_depots(() => {
    lost = manifest_json(offer: 10, two_bags)
    typed = `{ "minutes": 5, "place": "bag-1", "depot": "Leeds", "id": "phone-1" }`
    lines: List<Text> = [
      "\u{feff}{typed}\r",
      "{end_line("phone-1", "declined")}\r",
      "{request_line("phone-2", "bag-2")}\r",
      done_line("phone-2", ["B"]),
    ]
    stdout = """
      Found 1 of 2 parcels.

      Parcels found
        parcel  place  depot
        B       bag-2  Leeds

      Places checked
        place  depot  minutes  result
        bag-2  Leeds        5  found B

      Searches that weren't finished
        place  depot  minutes  reason
        bag-1  Leeds        5  declined

      Best remaining leads: none

      Still missing
        parcel  held by
        A       bag-1

      Depot minutes
        depot  offered  requested  left
        Leeds       10         10     0

      """
    expect run_idle(lost, lines, "0s --leads 0", tail: "{Char(u8(0))}".repeat(2))
      == CommandResult { exit_code: 1, stdout }
  })
}

test "in a place that nothing needs, only a rejected search keeps its own words" {
  with_depots(() => {
    lost = manifest_json(offer: 15, ["Leeds bag-1 5", "Leeds bag-2 5 B"])
    lines: List<Text> = [
      request_line("s1", "bag-1"),
      end_line("s1", "declined"),
      request_line("s2", "bag-1"),
      rejected_line("s2", 422, is_charged: false),
      request_line("s3", "bag-1"),
      rejected_line("s3", 409, is_charged: true),
      request_line("s4", "bag-1"),
    ]
    stdout = """
      Found 0 of 1 parcel.

      Parcels found: none

      Places checked: none

      Searches that weren't finished
        place  depot  minutes  reason
        bag-1  Leeds        5  no longer needed
        bag-1  Leeds        0  rejected (422)
        bag-1  Leeds        5  rejected (409)
        bag-1  Leeds        5  no longer needed

      Best remaining leads
        place  depot  score  last search      could hold
        bag-2  Leeds   0.50  never requested  B

      Still missing
        parcel  held by
        B       bag-2

      Depot minutes
        depot  offered  requested  left
        Leeds       15         15     0

      """
    stderr = "{warning}, so the depot may still be searching\n"
    expect run_idle(lost, lines, "0s") == CommandResult { exit_code: 1, stdout, stderr }
  })
}

test "an end line that comes before its request line is refused" {
  with_depots(() => {
    lost = manifest_json(offer: 10, two_bags)
    lines: List<Text> = [
      request_line("s1", "bag-1"),
      end_line("s2", "unsent"),
      request_line("s2", "bag-2"),
    ]
    stderr = "parcel-hunt: hunt.jsonl: line 2: s2 hasn't been requested\n"
    expect run_idle(lost, lines, "2h") == CommandResult { exit_code: 2, stderr }
  })
}

test "a search that the service doesn't know has no answer, though a find comes as it's canceled" {
  with_depots(() => {
    // The first run is killed with bag-1's request in the journal, but not at its depot.
    set_up(one_bag, offer: 5)
    Peers.script("PUT", "bag-1", [bare(503)])
    first = start_with_journal()
    wait(1s)
    first.signal(:kill)

    write_file("lost.json", manifest_json(offer: 5, ["Leeds bag-1 5 A", "York bag-2 5 A"]))
    Peers.script("DELETE", "bag-1", [bare(503), bare(503), bare(503), bare(404)])
    Peers.hide("bag-2", ["A"])
    Peers.takes["bag-2"] = 1s
    run = run_command(arguments("1h --journal hunt.jsonl", poll: "1500ms"))

    calls = Peers.first_request_for("bag-1").calls
    expect calls.map(call => "{call.method} {call.status}")
      == ["PUT 503", "GET 404", "DELETE 503", "DELETE 503", "DELETE 503", "DELETE 404"]
    expect Peers.told_found.get("A") is some(found) and calls[3].at < found < calls[4].at
    expect run.exit_code == 0 and has_row(run, "bag-1 Leeds 5 no answer")
    expect not run.stderr.contains(warning)
    expect journal_lines() == [
      request_line("s1", "bag-1"),
      request_line("s2", "bag-2", 5, "York"),
      done_line("s2", ["A"]),
      end_line("s1", "canceled"),
    ]
  })
}

test "a rejected search stays charged if the connection closed on an earlier try" {
  with_depots(() => {
    set_up(one_bag, offer: 5)
    Peers.script("PUT", "bag-1", [bare(429), bare(0), bare(403)])
    Peers.script("DELETE", "bag-1", [bare(404)])
    run = carry_on()
    expect Peers.first_request_for("bag-1").calls.map(call => call.status) == [429, 0, 403, 404]
    expect run.exit_code == 1 and has_row(run, "bag-1 Leeds 5 rejected (403)")
    expect not run.stderr.contains(warning)
    expect journal_lines()
      == [request_line("s1", "bag-1"), rejected_line("s1", 403, is_charged: true)]
  })
}

type Stop = deadline | signal | kill | power_cut | full_disk

data Run { stop: Stop, after: Seconds, flakiness: Percent }

fn Run.play(self) -> CommandResult {
  set_peer("depots", :flaky(@flakiness), optional: true)
  minutes = if @stop is :deadline { @after / 60 } else { 21 }
  process = start_command(arguments("{minutes}m --journal hunt.jsonl"))
  wait(1s * @after)
  match @stop {
    :deadline => {}
    :signal => process.signal(:int)
    :kill => process.signal(:kill)
    :power_cut => cut_the_power()
    :full_disk => set_disk_fault(:full, optional: true)
  }

  result = result_within(22m, process)
  set_disk_fault(:ok)
  result
}

test "the offers are kept and each report is carried on from, however the runs end" (
  sketch: Sketch,
  hiding_places: [PlaceRow?; 6],
  reports: [List<NameRow>?; 5],
  troubles: [Trouble?; 5],
  runs: [Run; 3],
) {
  set_time_limit(120s)
  with_depots(() => {
    write_file("lost.json", sketch.json())
    Peers.hide_each(hiding_places)
    for row in 0..5 {
      place = "place{row}"
      if reports[row] is some(names) { Peers.reports[place] = names.map(name => "parcel{name}") }
      if troubles[row] is some(trouble) { Peers.cause(trouble, place) }
    }

    for run in runs {
      earlier = Set.of(Peers.requests.keys())
      calls = Peers.calls.size
      result = run.play()
      wait(1m)  // Its late calls arrive.
      expect not Peers.calls[calls..].any(((method, id)) => method == "PUT" and earlier.has(id))
      if result.stdout != "" { cut_the_power() }
      check_requests_are_journaled(sketch.manifest())
      check_journal_matches(result)
      if result.stdout != "" {
        check_which_searches_are_free(sketch.manifest(), result)
        check_offers_can_be_lowered(sketch, result)
      }
    }
  })
}

test "a journal keeps its rules whichever call or write fails, and whenever the power goes" {
  set_time_limit(120s)
  with_depots(() => {
    places: List<Str> = ["Leeds bag-1 1 A", "Leeds bag-2 1 A B", "Leeds bag-3 1 C"]
    lost = manifest_json(offer: 3, places, crews: 2)
    write_file("lost.json", lost)
    for place in ["bag-1", "bag-2"] { Peers.reports[place] = ["A"] }

    // The search by phone takes one of the three minutes.
    typed = request_line("phone-1", "bag-3", 1)
    tail = each(none, some(""), some("\n\{\"id\":\"phone-1\",\"sta"))
    if tail is some(text) { write_file("hunt.jsonl", "{typed}{text}") }

    run = simulate(() => carry_on("3m"))
    if each(false, true) { cut_the_power() }
    check_journal_matches(run)
    expect carry_on("3m").exit_code == 1

    cut_the_power()
    check_requests_are_journaled(manifest.parse(lost))
    if tail is not none { expect Peers.requests.size <= 2 }
  })
}

test "minutes that come back never let a depot be asked for too many, whatever fails" {
  set_time_limit(120s)
  with_depots(() => {
    // The one minute goes to bag-1 and comes back. If bag-2's reply is lost, its repeat is
    // rejected.
    lost = manifest_json(offer: 1, ["Leeds bag-1 1 A", "Leeds bag-2 1 B", "Leeds bag-3 1 C"])
    write_file("lost.json", lost)
    Peers.script("PUT", "bag-1", [bare(422)])
    Peers.rejects_repeats = true

    run = simulate(() => carry_on("3m"))
    cut_the_power()
    check_journal_matches(run)
    if run.stdout.contains("Depot minutes") {
      check_which_searches_are_free(manifest.parse(lost), run)
      check_leads_follow_from_answers(manifest.parse(lost), run)
    }

    expect carry_on("3m").exit_code == 1
    check_offers_are_kept(manifest.parse(lost))
    check_requests_are_journaled(manifest.parse(lost))
  })
}

type Reply =
  | searching
  | done
  | declined
  | canceled
  | no_content
  | garbled
  | dropped
  | failure(FailureStatus)

type FailureStatus = Int where 403 <= it <= 404 or it == 409 or it == 429 or it == 503
type Replies = List<Reply> where it.size > 0
type FewSeconds = Int where 0 <= it <= 100

fn Reply.response(self) -> FakeResponse {
  match self {
    :searching => saying(:searching)
    :done => saying(:done(service.Finds { found: ["A"] }))
    :declined => saying(:declined)
    :canceled => saying(:canceled)
    :garbled => FakeResponse { body: "<html>" }
    :dropped => bare(0)
    :no_content => bare(204)
    :failure(status) => bare(status)
  }
}

test "a search is only written off or closed on the service's word, whatever it says" (
  put: Replies,
  get: Replies,
  delete: Replies,
  seconds: FewSeconds,
) {
  set_time_limit(120s)
  with_depots(() => {
    set_up(one_bag, offer: 5)
    for (method, replies) in [("PUT", put), ("GET", get), ("DELETE", delete)] {
      responses = replies.map(reply => reply.response())
      Peers.script(method, "bag-1", responses, begins_anyway: method == "PUT")
    }

    // The half second keeps the signal apart from any call, whose reply it could cut off.
    check_search_is_accounted_for(interrupt_after(1s * seconds + 500ms))
  })
}

test "a search is unsent and free just if the service never got a try of it" (
  sketch: Sketch,
  troubles: [Trouble?; 5],
  down_for: Seconds,
  ctrl_c_after: Seconds?,
  minutes: HuntMinutes,
) {
  set_time_limit(120s)
  with_depots(() => {
    write_file("lost.json", sketch.json())
    for row in 0..5 {
      if troubles[row] is some(trouble) { Peers.cause(trouble, "place{row}") }
    }

    // The fractions keep the signal apart from any call, which it could cut off as it's sent.
    if down_for > 0 { set_peer("depots", :down, optional: true) }
    process = start_command(arguments("{minutes}m --journal hunt.jsonl"))
    if down_for > 0 { wait(1s * down_for + 250ms) }
    if ctrl_c_after != 0 { set_peer("depots", :ok) }
    if ctrl_c_after is some(seconds) {
      wait(1s * seconds + 500ms)
      process.signal(:int)
    }

    run = result_within(1m * minutes + 5s, process)
    check_only_sent_requests_are_charged(run)
    check_journal_matches(run)
  })
}
