// Runs that carry on from an earlier one's journal.
import server/scenarios {
  CommandResult, FakeResponse, Peers, run_command, set_disk_fault, set_peer, start_command, wait,
  write_file,
}
import ../main { with_depots }
import ../manifest
import ../samples { PlaceRow, Sketch, manifest_json }
import ../service
import ./depots { Depots, Trouble, bare, saying }
import ./journal_rules {
  check_journal_matches, check_offers_can_be_lowered, check_requests_are_journaled,
  check_search_is_accounted_for,
}
import ./lines { both_bags_searched, done_line, end_line, journal_lines, request_line }
import ./rules { check_minutes_are_charged }
import ./runs {
  NameRow, Percent, Seconds, arguments, carry_on, cut_the_power, has_row, interrupt_after, one_bag,
  press_ctrl_c, result_within, rows_under, set_up, start_with_journal, two_bags, warning,
}

with scenarios
with Peers = Depots {}

// ## Searches that had ended

test "a finished hunt's journal gives the same report again, with no call" {
  with_depots(() => {
    set_up(two_bags, offer: 10)
    first = carry_on()
    expect first.exit_code == 0 and journal_lines() == both_bags_searched()

    calls = Peers.calls.size
    expect carry_on() == CommandResult { stdout: first.stdout } and Peers.calls.size == calls
  })
}

test "a raised offer isn't spent on a place that came up empty" {
  with_depots(() => {
    set_up(two_bags, offer: 5)
    Peers.reports["bag-1"] = []
    _ = carry_on()

    set_up(two_bags, offer: 15)
    run = carry_on()
    expect run.exit_code == 1 and Peers.timeline() == ["00 bag-1", "05 bag-2"]
    expect has_row(run, "B bag-2 Leeds") and has_row(run, "Leeds 15 10 5")
    expect rows_under(run, "Best remaining leads").map(row => row.join(" "))
      == ["bag-1 Leeds 0.20 found nothing A"]
  })
}

// ## Searches that are picked up

test "after a kill or a power cut, the open search is picked up and not requested again" {
  with_depots(() => {
    set_up(two_bags, offer: 10)
    process = start_with_journal()
    wait(1s)
    if each(true, false) { process.signal(:kill) } else { cut_the_power() }
    expect process.wait_for_exit(1s) == 137
    expect journal_lines() == [request_line("s1", "bag-1")]

    run = carry_on()
    expect run.exit_code == 0 and has_row(run, "Leeds 10 10 0")
    expect Peers.methods_for(Peers.calls[0].1).count(method => method == "PUT") == 1
    expect Peers.timeline() == ["00 bag-1", "05 bag-2"] and journal_lines() == both_bags_searched()

    calls = Peers.calls.size
    expect carry_on() == CommandResult { stdout: run.stdout } and Peers.calls.size == calls
  })
}

test "a picked-up search that the service doesn't know is canceled, and its place tried again" {
  with_depots(() => {
    set_up(two_bags, offer: 15)
    write_file("hunt.jsonl", "{request_line("s1", "bag-1")}\n\{\"id\":\"s1\",\"sta")
    run = carry_on()
    expect Peers.calls[0].1 == "s1" and Peers.methods_for("s1") == ["GET", "DELETE"]
    expect run.exit_code == 0 and has_row(run, "bag-1 Leeds 5 no answer")
    expect has_row(run, "Leeds 15 15 0")
      and journal_lines() == [
        request_line("s1", "bag-1"),
        end_line("s1", "canceled"),
        request_line("s2", "bag-1"),
        done_line("s2", ["A"]),
        request_line("s3", "bag-2"),
        done_line("s3", ["B"]),
      ]
  })
}

test "a search that the service doesn't know has no answer, though a find comes as it's canceled" {
  with_depots(() => {
    // The first run is killed with bag-1's request in the journal, but not at its depot.
    set_up(one_bag, offer: 5)
    Peers.script("PUT", "bag-1", [bare(503)])
    first = start_with_journal()
    wait(1s)
    first.signal(:kill)

    write_file("lost.json", manifest_json(offer: 5, ["Leeds bag-1 5 A", "York bag-2 5 A"]))
    Peers.script("DELETE", "bag-1", [bare(503), bare(503), bare(503), bare(404)])
    Peers.hide("bag-2", ["A"])
    Peers.takes["bag-2"] = 1s
    run = run_command(arguments("1h --journal hunt.jsonl", poll: "1500ms"))

    calls = Peers.first_request_for("bag-1").calls
    expect calls.map(call => "{call.method} {call.status}")
      == ["PUT 503", "GET 404", "DELETE 503", "DELETE 503", "DELETE 503", "DELETE 404"]
    expect Peers.told_found.get("A") is some(found) and calls[3].at < found < calls[4].at
    expect run.exit_code == 0 and has_row(run, "bag-1 Leeds 5 no answer")
    expect not run.stderr.contains(warning)
    expect journal_lines() == [
      request_line("s1", "bag-1"),
      request_line("s2", "bag-2", 5, "York"),
      done_line("s2", ["A"]),
      end_line("s1", "canceled"),
    ]
  })
}

test "a picked-up search holds its crew until it's acknowledged, and can then become overdue" {
  with_depots(() => {
    set_up(two_bags, offer: 15)
    Peers.takes["bag-1"] = 24h
    process = start_with_journal()
    wait(1s)
    process.signal(:kill)
    Peers.back_at = Clock.monotonic() + 30m
    _ = carry_on()
    expect Peers.timeline() == ["00 bag-1, canceled 60", "40 bag-2"]
  })
}

test "a picked-up search is canceled at once if no missing parcel needs it, or no time is left" {
  with_depots(() => {
    (held, deadline, words) = each(("", "1h", "no longer needed"), ("A", "1us", "no answer"))
    write_file("lost.json", manifest_json(offer: 5, ["Leeds bag-1 5 {held}"]))
    write_file("hunt.jsonl", request_line("s1", "bag-1"))
    expect has_row(carry_on(deadline), "bag-1 Leeds 5 {words}")
    expect Peers.methods_for("s1") == ["DELETE"]
    expect journal_lines() == [request_line("s1", "bag-1"), end_line("s1", "canceled")]
  })
}

test "a place isn't requested again while its picked-up search may still be running" {
  with_depots(() => {
    set_up(two_bags, offer: 30)
    Peers.takes["bag-1"] = 24h
    process = start_with_journal()
    wait(1s)
    process.signal(:kill)
    for method in ["GET", "DELETE"] { Peers.script(method, "bag-1", [bare(403)]) }
    run = carry_on()
    expect run.stderr.contains("bag-1: the cancellation wasn't confirmed")
    expect journal_lines()
      == [request_line("s1", "bag-1"), request_line("s2", "bag-2"), done_line("s2", ["B"])]
  })
}

// ## Cancellations that weren't confirmed

// The run has left bag-1's search open and charged, and the next one gets its find with no PUT.
fn check_find_is_picked_up(run: CommandResult) {
  expect run.stderr.contains(warning) and has_row(run, "Leeds 5 5 0")
  expect journal_lines() == [request_line("s1", "bag-1")]

  Peers.scripts.clear()
  calls = Peers.calls.size
  next = carry_on()
  expect next.exit_code == 0 and has_row(next, "A bag-1 Leeds") and has_row(next, "Leeds 5 5 0")
  expect Peers.calls[calls..].all(((method, _)) => method == "GET")
}

test "a search whose cancellation wasn't confirmed has no end line, and counts in the next run" {
  with_depots(() => {
    set_up(two_bags, offer: 10)
    process = start_with_journal()
    wait(1s)
    Peers.back_at = Clock.monotonic() + 10m
    wait(1m)
    run = press_ctrl_c(process)
    expect run.exit_code == 130 and run.stderr.contains("may still be searching")
    expect journal_lines() == [request_line("s1", "bag-1")]

    wait(10m)
    expect has_row(carry_on(), "A bag-1 Leeds") and Peers.orders_for("bag-1").size == 1
  })
}

test "a rejected search that's said to be searching stays charged, and is picked up" {
  with_depots(() => {
    set_up(one_bag, offer: 5)
    Peers.script("PUT", "bag-1", [bare(409)], begins_anyway: true)
    Peers.script("DELETE", "bag-1", [saying(:searching)])
    run = interrupt_after(3s)
    expect has_row(run, "bag-1 Leeds 5 rejected (409)")
    check_find_is_picked_up(run)
  })
}

test "a search that's rejected after a 502, and can't be canceled, is picked up" {
  with_depots(() => {
    set_up(one_bag, offer: 5)
    Peers.script("PUT", "bag-1", [bare(502), bare(403)], begins_anyway: true)
    for method in ["GET", "DELETE"] { Peers.script(method, "bag-1", [bare(403)]) }
    run = carry_on()
    expect run.exit_code == 1 and has_row(run, "bag-1 Leeds 5 rejected (403)")
    check_find_is_picked_up(run)
  })
}

test "a 204 doesn't confirm a cancellation if no GET says how the search ended" {
  with_depots(() => {
    set_up(one_bag, offer: 5)
    Peers.script("DELETE", "bag-1", [bare(204)])
    Peers.script("GET", "bag-1", [each(bare(503), saying(:searching), bare(204))])
    check_find_is_picked_up(interrupt_after(3s))
  })
}

type Reply =
  | searching
  | done
  | declined
  | canceled
  | no_content
  | garbled
  | dropped
  | failure(FailureStatus)

type FailureStatus = Int where 403 <= it <= 404 or it == 409 or it == 429 or it == 503
type Replies = List<Reply> where it.size > 0
type FewSeconds = Int where 0 <= it <= 100

fn Reply.response(self) -> FakeResponse {
  match self {
    :searching => saying(:searching)
    :done => saying(:done(service.Finds { found: ["A"] }))
    :declined => saying(:declined)
    :canceled => saying(:canceled)
    :garbled => FakeResponse { body: "<html>" }
    :dropped => bare(0)
    :no_content => bare(204)
    :failure(status) => bare(status)
  }
}

test "a search is only written off or closed on the service's word, whatever it says" (
  put: Replies,
  get: Replies,
  delete: Replies,
  seconds: FewSeconds,
) {
  set_time_limit(120s)
  with_depots(() => {
    set_up(one_bag, offer: 5)
    for (method, replies) in [("PUT", put), ("GET", get), ("DELETE", delete)] {
      responses = replies.map(reply => reply.response())
      Peers.script(method, "bag-1", responses, begins_anyway: method == "PUT")
    }

    // The half second keeps the signal apart from any call, whose reply it could cut off.
    check_search_is_accounted_for(interrupt_after(1s * seconds + 500ms))
  })
}

// ## However the runs end

type Stop = deadline | signal | kill | power_cut | full_disk

data Run { stop: Stop, after: Seconds, flakiness: Percent }

fn Run.play(self) -> CommandResult {
  set_peer("depots", :flaky(@flakiness), optional: true)
  minutes = if @stop is :deadline { @after / 60 } else { 21 }
  process = start_command(arguments("{minutes}m --journal hunt.jsonl"))
  wait(1s * @after)
  match @stop {
    :deadline => {}
    :signal => process.signal(:int)
    :kill => process.signal(:kill)
    :power_cut => cut_the_power()
    :full_disk => set_disk_fault(:full, optional: true)
  }

  result = result_within(22m, process)
  set_disk_fault(:ok)
  result
}

test "the offers are kept and each report is carried on from, however the runs end" (
  sketch: Sketch,
  hiding_places: [PlaceRow?; 6],
  reports: [List<NameRow>?; 5],
  troubles: [Trouble?; 5],
  runs: [Run; 3],
) {
  set_time_limit(120s)
  with_depots(() => {
    write_file("lost.json", sketch.json())
    Peers.hide_each(hiding_places)
    for row in 0..5 {
      place = "place{row}"
      if reports[row] is some(names) { Peers.reports[place] = names.map(name => "parcel{name}") }
      if troubles[row] is some(trouble) { Peers.cause(trouble, place) }
    }

    for run in runs {
      earlier = Set.of(Peers.requests.keys())
      calls = Peers.calls.size
      result = run.play()
      wait(1m)  // Its late calls arrive.
      expect not Peers.calls[calls..].any(((method, id)) => method == "PUT" and earlier.has(id))
      if result.stdout != "" { cut_the_power() }
      check_requests_are_journaled(sketch.manifest())
      check_journal_matches(result)
      if result.stdout != "" {
        check_minutes_are_charged(sketch.manifest(), result)
        check_offers_can_be_lowered(sketch, result)
      }
    }
  })
}

test "a journal keeps its rules whichever call or write fails, and whenever the power goes" {
  set_time_limit(120s)
  with_depots(() => {
    places: List<Str> = ["Leeds bag-1 1 A", "Leeds bag-2 1 A B", "Leeds bag-3 1 C"]
    lost = manifest_json(offer: 3, places, crews: 2)
    write_file("lost.json", lost)
    for place in ["bag-1", "bag-2"] { Peers.reports[place] = ["A"] }

    // The search by phone takes one of the three minutes.
    typed = request_line("phone-1", "bag-3", 1)
    tail = each(none, some(""), some("\n\{\"id\":\"phone-1\",\"sta"))
    if tail is some(text) { write_file("hunt.jsonl", "{typed}{text}") }

    run = simulate(() => carry_on("3m"))
    if each(false, true) { cut_the_power() }
    check_journal_matches(run)
    expect carry_on("3m").exit_code == 1

    cut_the_power()
    check_requests_are_journaled(manifest.parse(lost))
    if tail is not none { expect Peers.requests.size <= 2 }
  })
}
