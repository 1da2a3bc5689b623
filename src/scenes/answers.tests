// How the depots' answers are counted and worded.
import server/scenarios { Peers, write_file }
import ../main { with_depots }
import ../samples { PlaceRow, Sketch, manifest_json }
import ./depots { Conduct, Depots }
import ./rules {
  check_answers_are_worded, check_crews_are_free, check_every_answer_counts,
  check_every_end_is_reported, check_leads_follow_from_answers, check_requests_hold_their_crews,
  check_rules, check_unneeded_searches_stop,
}
import ./runs { HuntMinutes, NameRow, has_row, hunt_for, results, rows_under }

with scenarios
with Peers = Depots {}

test "a search that its depot declines or cancels doesn't make its place less likely" {
  with_depots(() => {
    for place in ["bag-1", "truck-1", "bag-2"] { Peers.takes[place] = 24h }
    if each(false, true) { Peers.declines.add("cage-1") } else { Peers.abandons.add("cage-1") }
    run = hunt_for("1h")
    expect has_row(run, "Places checked: none") and has_row(run, "cage-1 Leeds 10 declined")
    expect has_row(run, "cage-1 Leeds 1.50 declined A, B, C")
    expect Peers.orders_for("cage-1").size == 1
  })
}

test "a declined search and a stranger's parcel are reported" {
  with_depots(() => {
    Peers.declines.add("cage-1")
    Peers.hide("bag-1", ["Z"])
    run = hunt_for("1h")
    expect has_row(run, "cage-1 Leeds 10 declined") and has_row(run, "Leeds 20 18 2")
    expect run.stderr.contains("York: bag-1: Z turned up, but isn't in the manifest\n")
  })
}

test "a parcel that two places report is shown at both, and the first find stands" {
  with_depots(() => {
    write_file("lost.json", manifest_json(offer: 30, ["Leeds bag-1 5 A C", "Leeds bag-2 5 A B"]))
    for place in ["bag-1", "bag-2"] { Peers.reports[place] = ["A"] }
    run = hunt_for("1h")
    expect results(run) == ["bag-1: found A", "bag-1: found nothing new", "bag-2: also reported A"]
    expect rows_under(run, "Parcels found") == [["A", "bag-1", "Leeds"]]
    expect rows_under(run, "Best remaining leads").map(row => row.join(" "))
      == ["bag-1 Leeds 0.36 found nothing new C", "bag-2 Leeds 0.20 also reported A B"]
    expect run.stderr.contains("bag-1: found nothing new\n")
    expect run.stderr.contains("bag-2: also reported A\n")
  })
}

test "a search's new finds come before the parcels that it also reported" {
  with_depots(() => {
    write_file("lost.json", manifest_json(offer: 30, ["Leeds bag-1 5 A C", "Leeds bag-2 5 A B"]))
    Peers.reports["bag-1"] = ["A"]
    Peers.reports["bag-2"] = ["A", "Z", "B", "A"]
    expect results(hunt_for("1h")).last() == "bag-2: found B; also reported A"
  })
}

test "a search whose answer names any parcel doesn't read as if it had found nothing" {
  with_depots(() => {
    write_file("lost.json", manifest_json(offer: 5, ["Leeds bag-1 5 nothing"]))
    (name, words) = each(("Z", "found nothing new"), ("nothing", `found "nothing"`))
    Peers.reports["bag-1"] = [name]
    expect results(hunt_for("1h")) == ["bag-1: {words}"]
  })
}

test "the first hundred strangers in an answer are named, and the rest are counted" {
  with_depots(() => {
    strangers = each(100, 101)
    for number in 0..strangers { Peers.hide("bag-1", ["Z{number}"]) }
    Peers.hide("bag-1", ["A"])
    run = hunt_for("9m")
    expect has_row(run, "A bag-1 York")
    expect run.stderr.count("turned up, but isn't in the manifest") == 100
    expect run.stderr.contains("Z0 turned up") and not run.stderr.contains("Z100 turned up")
    expect run.stderr.contains("more turned up") == (strangers > 100)
    expect run.stderr.contains("bag-1: 1 more turned up") == (strangers == 101)
  })
}

test "each finished search reads as its answer says, whatever the depots report" (
  sketch: Sketch,
  reports: [List<NameRow>; 5],
) {
  set_time_limit(120s)
  with_depots(() => {
    write_file("lost.json", sketch.json())
    for row, names in reports {
      Peers.reports["place{row}"] = names.map(name => "parcel{name}")
    }

    lost = sketch.manifest()
    run = hunt_for("2h")
    check_answers_are_worded(lost, run)
    check_every_end_is_reported(run)
    check_leads_follow_from_answers(lost, run)
  })
}

test "every answer counts and no search goes on in vain, however the depots behave" (
  sketch: Sketch,
  hiding_places: [PlaceRow?; 6],
  conduct: [Conduct; 5],
  hides_end: [Bool; 5],
  fails_first_cancel: Bool,
  cancels_tersely: Bool,
  minutes: HuntMinutes,
) {
  set_time_limit(120s)
  with_depots(() => {
    Peers.fails_first_cancel = fails_first_cancel
    Peers.cancels_tersely = cancels_tersely
    write_file("lost.json", sketch.json())
    Peers.hide_each(hiding_places)
    for row, (_, search_minutes) in sketch.places {
      place = "place{row}"
      if hides_end[row] { Peers.hides_end_from_polls.add(place) }
      match conduct[row] {
        :on_time => {}
        :quick => Peers.takes[place] = 10s
        :late => Peers.takes[place] = 3m * search_minutes
        :silent => Peers.takes[place] = 24h
        :declines => Peers.declines.add(place)
        :abandons => Peers.abandons.add(place)
      }
    }

    lost = sketch.manifest()
    check_rules(lost, minutes, deadline => {
      run = hunt_for(deadline)
      check_every_answer_counts(lost, run)
      check_every_end_is_reported(run)
      run
    })

    check_unneeded_searches_stop(lost)
    check_crews_are_free(lost)
    check_requests_hold_their_crews(lost)
  })
}
