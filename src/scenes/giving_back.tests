// Which searches give their minutes back, and which stay charged.
import server/scenarios { Peers, set_disk_fault, set_peer, start_command, wait, write_file }
import ../main { with_depots }
import ../manifest
import ../samples { Sketch, manifest_json }
import ./depots { Depots, Trouble, bare, saying }
import ./journal_rules {
  check_journal_matches, check_only_sent_requests_are_charged, check_requests_are_journaled,
}
import ./lines { done_line, end_line, journal_lines, rejected_line, request_line }
import ./rules { check_leads_follow_from_answers, check_offers_are_kept, check_minutes_are_charged }
import ./runs {
  HuntMinutes, Seconds, arguments, carry_on, cut_the_power, has_row, hunt_for, interrupt_after,
  one_bag, press_ctrl_c, result_within, results, rows_under, set_up, start_with_journal, two_bags,
  warning,
}

with scenarios
with Peers = Depots {}

// ## Rejected searches that give them back

test "a rejected search's minutes go to the next place, with or without a journal" {
  with_depots(() => {
    set_up(two_bags, offer: 5)
    Peers.script("PUT", "bag-1", [bare(422)])
    run = hunt_for(each("1h", "1h --journal hunt.jsonl"))
    expect Peers.first_request_for("bag-1").calls.map(call => call.status) == [422, 404]
    expect Peers.requests.size == 2 and has_row(run, "B bag-2 Leeds")
    expect rows_under(run, "Best remaining leads").map(row => row.join(" "))
      == ["bag-1 Leeds 0.50 rejected (422) A"]
    expect has_row(run, "Leeds 5 5 0") and run.exit_code == 1
  })
}

test "a refusal stops a depot for one run only, and costs it no minutes" {
  with_depots(() => {
    set_up(two_bags, offer: 10)
    set_peer("depots", :status(403))
    first = carry_on()
    expect first.exit_code == 1 and has_row(first, "Leeds 10 0 10")
    expect journal_lines()
      == [request_line("s1", "bag-1"), rejected_line("s1", 403, is_charged: false)]

    set_peer("depots", :ok)
    run = carry_on()
    expect run.exit_code == 0 and results(run) == ["bag-1: found A", "bag-2: found B"]
    expect has_row(run, "bag-1 Leeds 0 rejected (403)") and has_row(run, "Leeds 10 10 0")
  })
}

test "the minutes come back if the earlier tries were turned away too, or never connected" {
  with_depots(() => {
    set_up(two_bags, offer: 5)
    Peers.script("PUT", "bag-1", [bare(422)])
    set_peer("depots", each(scenarios.PeerResponse.down, :status(429), :status(408)))
    process = start_with_journal()
    wait(1m)
    set_peer("depots", :ok)
    run = result_within(1h, process)
    expect run.exit_code == 1 and run.stderr.contains("bag-1: still trying")
    expect journal_lines() == [
      request_line("s1", "bag-1"),
      rejected_line("s1", 422, is_charged: false),
      request_line("s2", "bag-2"),
      done_line("s2", ["B"]),
    ]
  })
}

test "a rejected search that's canceled at a signal still gives its minutes back" {
  with_depots(() => {
    set_up(two_bags, offer: 5)
    Peers.script("PUT", "bag-1", [bare(422)])
    Peers.script("DELETE", "bag-1", [bare(503)])
    run = interrupt_after(10s)
    expect run.exit_code == 130 and run.stderr.contains("may still be searching")
    expect has_row(run, "Leeds 5 0 5")
    expect journal_lines()
      == [request_line("s1", "bag-1"), rejected_line("s1", 422, is_charged: false)]
  })
}

// ## Unsent searches

test "a request that never connects costs nothing, and the next run makes it again" {
  with_depots(() => {
    set_up(one_bag, offer: 5)
    set_peer("depots", :down)
    first = interrupt_after(3s)
    expect has_row(first, "bag-1 Leeds 0 not sent") and has_row(first, "Leeds 5 0 5")
    expect not first.stderr.contains(warning)

    set_peer("depots", :ok)
    run = carry_on()
    expect run.exit_code == 0 and has_row(run, "Leeds 5 5 0")
    expect has_row(run, "bag-1 Leeds 0 not sent")
    expect journal_lines() == [
      request_line("s1", "bag-1"),
      end_line("s1", "unsent"),
      request_line("s2", "bag-1"),
      done_line("s2", ["A"]),
    ]
  })
}

test "a search that was picked up, or sent once, isn't taken for unsent when nothing listens" {
  with_depots(() => {
    set_up(one_bag, offer: 5)
    to_first_try = each(none, some(503), some(429))
    if to_first_try is some(status) {
      Peers.script("PUT", "bag-1", [bare(status)], begins_anyway: true)
    } else {
      write_file("hunt.jsonl", "{request_line("s1", "bag-1")}\n")
      set_peer("depots", :down)
    }

    process = start_with_journal()
    wait(1s)
    set_peer("depots", :down)
    wait(1m)
    run = press_ctrl_c(process)
    expect has_row(run, "bag-1 Leeds 5 no answer") and run.stderr.contains(warning)
    expect journal_lines() == [request_line("s1", "bag-1")]
  })
}

test "a refusal that comes while request lines are being saved costs nothing" {
  set_time_limit(120s)
  with_depots(() => {
    bags = List.filled_by(10, row => "Leeds bag-{row} 5 parcel{row}")
    write_file("lost.json", manifest_json(offer: 50, bags.map(bag => bag[..]), crews: 10))
    set_peer("depots", :status(404))
    set_disk_fault(:slow(each(0ms, 1ms, 5ms, 50ms)), optional: true)
    run = carry_on()
    for row in rows_under(run, "Searches that weren't finished") {
      expect row[2..].join(" ") is "0 rejected (404)" | "0 not sent"
    }

    expect has_row(run, "Leeds 50 0 50") and carry_on("0s").stdout == run.stdout
  })
}

test "a search is unsent, and its minutes come back, just if the service got no try of it" (
  sketch: Sketch,
  troubles: [Trouble?; 5],
  down_for: Seconds,
  ctrl_c_after: Seconds?,
  minutes: HuntMinutes,
) {
  set_time_limit(120s)
  with_depots(() => {
    write_file("lost.json", sketch.json())
    for row in 0..5 {
      if troubles[row] is some(trouble) { Peers.cause(trouble, "place{row}") }
    }

    // The fractions keep the signal apart from any call, which it could cut off as it's sent.
    if down_for > 0 { set_peer("depots", :down, optional: true) }
    process = start_command(arguments("{minutes}m --journal hunt.jsonl"))
    if down_for > 0 { wait(1s * down_for + 250ms) }
    if ctrl_c_after != 0 { set_peer("depots", :ok) }
    if ctrl_c_after is some(seconds) {
      wait(1s * seconds + 500ms)
      process.signal(:int)
    }

    run = result_within(1m * minutes + 5s, process)
    check_only_sent_requests_are_charged(run)
    check_journal_matches(run)
  })
}

// ## Searches that stay charged

test "a declined search keeps its minutes" {
  with_depots(() => {
    set_up(two_bags, offer: 5)
    Peers.declines.add("bag-1")
    run = hunt_for("1h")
    expect Peers.requests.size == 1 and has_row(run, "Leeds 5 5 0") and run.exit_code == 1
  })
}

test "a request that reached its depot keeps its minutes, though its repeat is rejected" {
  with_depots(() => {
    set_up(two_bags, offer: 5)
    Peers.back_at = Clock.monotonic() + 10s
    Peers.works_while_out = true
    Peers.script("PUT", "bag-1", [bare(422)])
    to_delete = each(none, some(403), some(404))
    if to_delete is some(status) { Peers.script("DELETE", "bag-1", [bare(status)]) }

    run = carry_on()
    expect Peers.requests.size == 1 and has_row(run, "bag-1 Leeds 5 rejected (422)")
    expect run.stderr.contains("bag-1: an earlier try may have reached the depot")
    end: List<Text> = if to_delete == 403 {
      []
    } else {
      [rejected_line("s1", 422, is_charged: true)]
    }

    expect journal_lines() == [request_line("s1", "bag-1")] + end
  })
}

test "a rejected search stays charged if the connection closed on an earlier try" {
  with_depots(() => {
    set_up(one_bag, offer: 5)
    Peers.script("PUT", "bag-1", [bare(429), bare(0), bare(403)])
    Peers.script("DELETE", "bag-1", [bare(404)])
    run = carry_on()
    expect Peers.first_request_for("bag-1").calls.map(call => call.status) == [429, 0, 403, 404]
    expect run.exit_code == 1 and has_row(run, "bag-1 Leeds 5 rejected (403)")
    expect not run.stderr.contains(warning)
    expect journal_lines()
      == [request_line("s1", "bag-1"), rejected_line("s1", 403, is_charged: true)]
  })
}

test "a rejected search that was said to be searching stays charged once it's canceled" {
  with_depots(() => {
    set_up(one_bag, offer: 5)
    Peers.script("PUT", "bag-1", [bare(409)], begins_anyway: true)
    Peers.script("DELETE", "bag-1", [saying(:searching), each(saying(:canceled), bare(404))])
    run = interrupt_after(each(500ms, 3s))
    expect has_row(run, "bag-1 Leeds 5 rejected (409)") and not run.stderr.contains(warning)
    expect run.stderr.count("so it stays charged") == 1
    expect journal_lines()
      == [request_line("s1", "bag-1"), rejected_line("s1", 409, is_charged: true)]
  })
}

test "a rejected search stays charged if its end line can't be written, as it does in the journal" {
  with_depots(() => {
    set_up(two_bags, offer: 5)
    Peers.script("PUT", "bag-1", [bare(422)])
    Peers.script("DELETE", "bag-1", [bare(503)])
    process = start_with_journal()
    wait(10s)
    set_disk_fault(:full)
    run = result_within(1m, process)
    expect run.exit_code == 3 and Peers.requests.size == 1
    expect has_row(run, "bag-1 Leeds 5 rejected (422)") and has_row(run, "Leeds 5 5 0")
    expect has_row(carry_on("0s"), "Leeds 5 5 0")
  })
}

test "minutes that come back never let a depot be asked for too many, whatever fails" {
  set_time_limit(120s)
  with_depots(() => {
    // The one minute goes to bag-1 and comes back. If bag-2's reply is lost, its repeat is
    // rejected.
    lost = manifest_json(offer: 1, ["Leeds bag-1 1 A", "Leeds bag-2 1 B", "Leeds bag-3 1 C"])
    write_file("lost.json", lost)
    Peers.script("PUT", "bag-1", [bare(422)])
    Peers.rejects_repeats = true

    run = simulate(() => carry_on("3m"))
    cut_the_power()
    check_journal_matches(run)
    if run.stdout.contains("Depot minutes") {
      check_minutes_are_charged(manifest.parse(lost), run)
      check_leads_follow_from_answers(manifest.parse(lost), run)
    }

    expect carry_on("3m").exit_code == 1
    check_offers_are_kept(manifest.parse(lost))
    check_requests_are_journaled(manifest.parse(lost))
  })
}
