// A service that's out, loses calls or rejects them.
import server/scenarios { Peers, set_peer, write_file }
import ../main { with_depots }
import ../samples { PlaceRow, Sketch, manifest_json }
import ./depots { Depots, Trouble, bare }
import ./rules {
  check_ends_are_worded, check_only_refusals_stop_a_depot, check_requests_hold_their_crews,
  check_rules, check_unknown_searches_are_canceled,
}
import ./runs { HuntMinutes, Percent, four_bags, has_row, hunt_for, set_up }

with scenarios
with Peers = Depots {}

// ## Outages

test "a broken service changes no score, and doesn't delay the report" {
  with_depots(() => {
    failure = each(scenarios.PeerResponse.down, :stall, :drop, :status(500), :status(403))
    set_peer("depots", failure)
    started = Clock.monotonic()
    run = hunt_for("30m")
    expect run.exit_code == 1 and Clock.monotonic() - started < 30m + 5s
    expect has_row(run, "Places checked: none")
    reason = match failure {
      :down => "not sent"
      :status(403) => "rejected (403)"
      else => "no answer"
    }

    expect has_row(run, "cage-1 Leeds 1.50 {reason} A, B, C")

    // An unsent search frees its crew as soon as it no longer fits, and bag-2's is shorter.
    is_unsent = failure is :down
    expect has_row(run, "bag-2 Leeds 0.25 {if is_unsent { reason } else { "never requested" }} D")
    for search in ["Leeds: cage-1", "York: bag-1", "York: truck-1"] {
      expect run.stderr.contains("{search}: the cancellation wasn't confirmed") == not is_unsent
    }

    expect run.stderr.lines().all(line => line.starts_with("Leeds: ") or line.starts_with("York: "))
  })
}

test "after an outage, only the searches that can still finish are requested again" {
  with_depots(() => {
    Peers.back_at = Clock.monotonic() + 6m
    _ = hunt_for("12m")
    expect Peers.timeline() == ["00 bag-1"]
  })
}

test "an outage doesn't pile up requests for a depot to decline" {
  with_depots(() => {
    set_up(["Leeds bag-1 1 A", "Leeds bag-2 1 B", "Leeds bag-3 1 C"], offer: 3)
    back = Clock.monotonic() + 270s
    Peers.back_at = back
    Peers.declines_when_busy = true
    run = hunt_for("9m")
    expect run.stdout.starts_with("Found 3 of 3 parcels.\n") and run.exit_code == 0
    during_outage = Peers.requests.values().filter(request => request.arrived < back)
    expect during_outage.map(request => request.order.place) == ["bag-1"]

    expect Peers.timeline() == ["00 bag-1", "01 bag-2", "02 bag-3"]
    expect Peers.declines.is_empty() and not run.stderr.contains("overdue")
  })
}

test "a request that never arrived and no longer fits is canceled, and then its crew moves on" {
  with_depots(() => {
    places: List<Str> = ["Leeds truck-1 20 A B C D E F", "Leeds bag-1 5 G"]
    write_file("lost.json", manifest_json(offer: 25, places))
    Peers.hide("bag-1", ["G"])
    back = Clock.monotonic() + 45m
    Peers.back_at = back
    run = hunt_for("60m")

    [asked, canceled] = Peers.first_request_for("truck-1").calls.last_items(2) else panic("too few")
    expect (asked.method, asked.status, canceled.method) == ("GET", 404, "DELETE")
    expect back <= canceled.at <= Peers.first_request_for("bag-1").arrived < back + 21s
    expect has_row(run, "G bag-1 Leeds") and has_row(run, "truck-1 Leeds 20 no answer")
    expect has_row(run, "Leeds 25 25 0")
  })
}

test "no search starts too late to finish, however long the service was out" (
  sketch: Sketch,
  outage: HuntMinutes,
  minutes: HuntMinutes,
) {
  set_time_limit(120s)
  with_depots(() => {
    write_file("lost.json", sketch.json())
    started = Clock.monotonic()
    Peers.back_at = started + 1m * outage
    check_rules(sketch.manifest(), minutes, deadline => hunt_for(deadline))
    for search in Peers.searches.values() {
      expect search.ends < started + 1m * minutes + 1s  // The request took a moment.
    }
  })
}

type FewMinutes = Int where 0 <= it <= 10

test "a request holds its crew until it's acknowledged or canceled, whenever the service is out" (
  sketch: Sketch,
  hiding_places: [PlaceRow?; 6],
  out_from: FewMinutes,
  outage: HuntMinutes,
  works_while_out: Bool,
  minutes: HuntMinutes,
) {
  set_time_limit(120s)
  with_depots(() => {
    write_file("lost.json", sketch.json())
    Peers.hide_each(hiding_places)
    started = Clock.monotonic()
    Peers.out_from = started + 1m * out_from
    Peers.back_at = started + 1m * (out_from + outage)
    Peers.works_while_out = works_while_out

    lost = sketch.manifest()
    check_rules(lost, minutes, deadline => hunt_for(deadline))
    check_requests_hold_their_crews(lost)
    check_unknown_searches_are_canceled()
  })
}

// ## Rejections

test "a depot that refuses us gets no new search, and the report says why" {
  with_depots(() => {
    set_up(four_bags, offer: 30)
    status = each(403, 401, 404, 405)
    for method in ["PUT", "GET", "DELETE"] {
      for place in ["bag-1", "bag-2"] { Peers.script(method, place, [bare(status)]) }
    }

    run = hunt_for("1h")
    expect Peers.requests.count((_, request) => request.order.depot == "Leeds") == 1
    expect Peers.first_request_for("bag-1").calls.map(call => call.method) == ["PUT", "DELETE"]
    expect has_row(run, "bag-1 Leeds 0 rejected ({status})") and has_row(run, "Leeds 30 0 30")
    expect has_row(run, "bag-1 Leeds 0.50 rejected ({status}) A")
    expect has_row(run, "bag-2 Leeds 0.50 never requested B")
    expect run.stderr.contains("Leeds: bag-1: rejected ({status})\n")
    expect has_row(run, "C bag-3 York") and has_row(run, "D bag-4 York") and run.exit_code == 1
  })
}

test "after any other rejection, only that search is dropped" {
  with_depots(() => {
    set_up(four_bags, offer: 30)
    (method, status, row) = each(("PUT", 422, "0 rejected (422)"), ("GET", 403, "5 no answer"))
    Peers.script(method, "bag-1", [bare(status)])
    run = hunt_for("1h")
    expect has_row(run, "bag-1 Leeds {row}") and has_row(run, "B bag-2 Leeds")
    expect run.stdout.starts_with("Found 3 of 4 parcels.\n")
  })
}

test "a depot gets no new search while the one that it refused is still being canceled" {
  with_depots(() => {
    // The second crew finishes in that minute, and finds the parcel that the first was sent for.
    bags: List<Str> = ["Leeds bag-1 5 A", "Leeds bag-2 5 A", "Leeds bag-3 20 B"]
    write_file("lost.json", manifest_json(offer: 30, bags, crews: 2))
    Peers.script("PUT", "bag-1", [bare(403)])
    Peers.script("DELETE", "bag-1", [bare(503)])
    Peers.takes["bag-2"] = 10s
    Peers.hide("bag-2", ["A"])
    run = hunt_for("1h")
    expect has_row(run, "A bag-2 Leeds") and Peers.requests.size == 2
    expect has_row(run, "bag-1 Leeds 0 rejected (403)")
  })
}

test "only a refusal stops a depot, and each end is worded, whichever calls are rejected" (
  sketch: Sketch,
  troubles: [Trouble; 5],
  outage: FewMinutes,
) {
  set_time_limit(120s)
  with_depots(() => {
    write_file("lost.json", sketch.json())

    // A request can take effect during the outage, and be rejected when it's repeated.
    Peers.works_while_out = true
    Peers.back_at = Clock.monotonic() + 1m * outage
    for row, trouble in troubles { Peers.cause(trouble, "place{row}") }

    lost = sketch.manifest()
    check_rules(lost, 120, deadline => {
      run = hunt_for(deadline)
      check_only_refusals_stop_a_depot(lost)
      check_ends_are_worded(run)
      run
    })

    check_requests_hold_their_crews(lost)
  })
}

// ## Any failure

test "the rules hold for any manifest, with silent places and a flaky service" (
  sketch: Sketch,
  hiding_places: [PlaceRow?; 6],
  silent: List<PlaceRow>,
  flakiness: Percent,
  minutes: HuntMinutes,
) {
  set_time_limit(120s)
  with_depots(() => {
    write_file("lost.json", sketch.json())
    Peers.hide_each(hiding_places)
    for row in silent.first_items(2) { Peers.takes["place{row}"] = 24h }
    if flakiness > 0 { set_peer("depots", :flaky(flakiness), optional: true) }

    started = Clock.monotonic()
    check_rules(sketch.manifest(), minutes, deadline => hunt_for(deadline))
    expect Clock.monotonic() - started < 1m * minutes + 5s
  })
}

test "the rules hold whichever call fails, and whenever the program is stopped" {
  set_time_limit(120s)
  with_depots(() => {
    Peers.hide("cage-1", ["A", "B", "C"])
    Peers.takes["cage-1"] = 1m
    Peers.takes["bag-2"] = 1m
    check_rules(samples.small(), 21, deadline => simulate(() => hunt_for(deadline)))
  })
}
