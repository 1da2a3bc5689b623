// Checks a run against the rules, going by what the fake depots saw.
import server/scenarios { CommandResult, Peers }
import ../manifest { Manifest }
import ../plain_scores { Facts }
import ./depots { Depots, FakeRequest }
import ./runs { has_row, places_checked, results, rows_under }

with Peers = Depots {}

// ## What has to hold whatever goes wrong

// Runs a hunt, and checks what has to hold whatever goes wrong.
pub fn check_rules(lost: Manifest, minutes: Int, hunt: fn(Str) -> CommandResult) {
  deadline = Clock.monotonic() + 1m * minutes
  run = hunt("{minutes}m")
  if run.stderr.starts_with(`parcel-hunt: "lost.json": `) {  // A simulation can break the disk.
    expect run.exit_code == 2 and run.stdout == "" and Peers.searches.is_empty()
    return
  }

  // It can also send SIGTERM, which rightly cancels every search, or SIGKILL, after which a program
  // can neither cancel nor report.
  was_terminated = run.exit_code == 128 + 15
  was_killed = run.exit_code == 128 + 9
  if run == CommandResult { exit_code: 128 + 15 } {  // The signal came before the hunt began.
    expect Peers.searches.is_empty()
    return
  }

  check_offers_are_kept(lost)
  check_orders_match_the_manifest(lost)

  // A kill hides any SIGTERM in the five seconds before it, which had begun to end the hunt.
  earliest_end = if was_killed { min(deadline, Clock.monotonic() - 5s) } else { deadline }
  if not was_terminated { check_needed_searches_go_on(lost, earliest_end) }
  if was_killed { return }
  check_no_search_is_forgotten(run)
  check_finds_are_real(lost, run)
  if run.stdout.contains("Depot minutes") {
    check_places_were_checked(run)
    check_leads_follow_from_answers(lost, run)
    check_minutes_are_charged(lost, run)
  }

  was_report_lost = run.stderr.contains("the report was lost")
  expect was_report_lost or run.stdout.contains("Depot minutes")
  if was_terminated { return }
  is_complete = has_row(run, "Still missing: none")
  expect run.exit_code == if was_report_lost { 3 } else if is_complete { 0 } else { 1 }
}

pub fn check_offers_are_kept(lost: Manifest) {
  orders = Peers.searches.values().map(search => search.order)
  for depot in lost.depots {
    requested = orders.filter(order => order.depot == depot.name).sum(order => order.minutes)
    expect requested <= depot.offered_minutes
  }
}

// An order may still list a parcel that was found, since that answer may not have arrived yet.
fn check_orders_match_the_manifest(lost: Manifest) {
  for search in Peers.searches.values() {
    order = search.order
    place = lost.places.first_where(each => each.name == order.place) else panic("no such place")
    expect order.depot == lost.depots[place.depot].name
    expect order.kind == place.kind and order.minutes == place.search_minutes

    held = parcels_held_by(order.place, lost)
    expect order.parcels.size > 0 and order.parcels == held.filter(name => order.parcels.has(name))
    for name in held.filter(name => not order.parcels.has(name)) {
      expect Peers.told_found.get(name) is some(told) and told <= search.began
    }
  }
}

fn parcels_held_by(place: Str, lost: Manifest) -> List<Text> {
  lost.parcels
    .filter(parcel => parcel.held_by.any(id => lost.places[id].name == place))
    .map(parcel => parcel.name)
}

fn check_needed_searches_go_on(lost: Manifest, hunt_end: MonotonicTime) {
  for public_id, search in copy Peers.searches {
    canceled = search.canceled else continue
    if canceled >= hunt_end or Peers.told_rejected.has(public_id) { continue }
    for parcel in lost.parcels {
      if parcel.held_by.any(id => lost.places[id].name == search.order.place) {
        expect Peers.told_found.get(parcel.name) is some(told) and told <= canceled
      }
    }
  }
}

fn check_no_search_is_forgotten(run: CommandResult) {
  for search in Peers.searches.values() {
    if search.canceled is none and search.ends > Clock.monotonic() {
      expect run.stderr.contains("{search.order.place}: the cancellation wasn't confirmed")
    }
  }
}

fn check_finds_are_real(lost: Manifest, run: CommandResult) {
  for parcel in lost.parcels {
    for place in lost.places {
      if has_row(run, "{parcel.name} {place.name} {lost.depots[place.depot].name}") {
        expect Peers.told_found.has(parcel.name) and Peers.hidden.get(parcel.name) == place.name
      }
    }
  }
}

fn check_places_were_checked(run: CommandResult) {
  checked = places_checked(run)
  told_done = Peers.told_done.values()
  for place in checked {
    expect checked.count(each => each == place) <= told_done.count(each => each == place)
  }
}

// Each search shows its place's minutes, or 0 if it reads `rejected` or `not sent`, and a depot's
// add up.
pub fn check_minutes_are_charged(lost: Manifest, run: CommandResult) {
  rows = rows_under(run, "Places checked") + rows_under(run, "Searches that weren't finished")
  for row in rows {
    place = lost.places.first_where(each => each.name == row[0]) else panic("no such place")
    may_give_back = row[3] == "rejected" or row[3..].join(" ") == "not sent"
    expect row[2] == "{place.search_minutes}" or (row[2] == "0" and may_give_back)
  }

  for depot in lost.depots {
    charges = rows.filter(row => row[1] == depot.name).filter_map(row => row[2].to_int())
    offered = depot.offered_minutes
    expect has_row(run, "{depot.name} {offered} {charges.sum()} {offered - charges.sum()}")
  }
}

// The leads depend on the finds and the finished searches, and so on no search that wasn't
// answered.
pub fn check_leads_follow_from_answers(lost: Manifest, run: CommandResult) {
  found_at = Map.of(rows_under(run, "Parcels found"), row => (row[0], row[1]))
  facts = Facts { lost, found_at, searched: places_checked(run) }
  leads = rows_under(run, "Best remaining leads")
  suspects = lost.places.map(place => place.name).filter(name => facts.score(name) > 0.0)
  expect leads.map(row => row[0]).sorted() == suspects.sorted()

  for rank, row in leads {
    score = facts.score(row[0])
    expect row[2].to_float() is some(shown) and (shown - score).abs() < 0.005 + 1e-9
    if rank > 0 { expect score <= facts.score(leads[rank - 1][0]) + 1e-9 }
  }
}

// ## What also has to hold if no call is lost or late

pub fn check_every_answer_counts(lost: Manifest, run: CommandResult) {
  expect places_checked(run).sorted() == Peers.told_done.values().sorted()
  expect rows_under(run, "Parcels found").map(row => row[0]).sorted()
    == Peers.told_found.keys().sorted()

  for depot in lost.depots {
    orders = Peers.searches.values().filter(search => search.order.depot == depot.name)
    requested = orders.sum(search => search.order.minutes)
    offered = depot.offered_minutes
    expect has_row(run, "{depot.name} {offered} {requested} {offered - requested}")
  }
}

// This goes by what the depots did, whether or not they were asked about it in time.
pub fn check_every_end_is_reported(run: CommandResult) {
  ended = Peers.searches.values().filter(search => search.canceled is none)
  places = ended.map(search => search.order.place)
  finished = places.filter(place => not Peers.declines.has(place) and not Peers.abandons.has(place))
  expect places_checked(run).sorted() == finished.sorted()

  for row in rows_under(run, "Searches that weren't finished") {
    if Peers.declines.has(row[0]) { expect row[3..].join(" ") is "declined" | "no longer needed" }
  }
}

pub fn check_unneeded_searches_stop(lost: Manifest) {
  for search in Peers.searches.values() {
    held = parcels_held_by(search.order.place, lost)
    if not held.all(name => Peers.told_found.has(name)) { continue }
    last_find = held.filter_map(name => Peers.told_found.get(name)).max() else panic("it held some")
    expect (search.canceled else search.ends) < last_find + 2s
  }
}

// A depot is only asked for a search when it has a crew to spare, not counting overdue searches.
pub fn check_crews_are_free(lost: Manifest) {
  for depot in lost.depots {
    searches = Peers.searches.values().filter(search => search.order.depot == depot.name)
    for search in searches {
      at_work = searches.count(other => {
        overdue = other.began + 2m * other.order.minutes - 1s  // The request took a moment.
        other.began <= search.began < min(other.canceled else other.ends, overdue)
      })

      expect at_work <= depot.crews
    }
  }
}

// The earliest time at which what the service said let the crew have other work, if it ever did.
fn FakeRequest.frees_crew(self) -> MonotonicTime? {
  times = @calls.filter_map(call => match (call.method, call.answer) {
    ("DELETE", _) if call.status == 503 => call.at + 1m - 1s  // The call took a moment.
    ("DELETE", _) => call.at
    (_, some(:searching)) => call.at + 2m * @order.minutes
    (_, some(_)) => call.at
    (_, none) => none
  })

  times.min()
}

// This counts the requests that a depot may yet get, as well as those that it has.
pub fn check_requests_hold_their_crews(lost: Manifest) {
  for depot in lost.depots {
    requests = Peers.requests.values().filter(request => request.order.depot == depot.name)
    for request in requests {
      held = requests.count(other => {
        is_free = other.frees_crew() is some(freed) and freed <= request.arrived
        other.arrived <= request.arrived and not is_free
      })

      expect held <= depot.crews
    }
  }
}

// No crew waits on a search that the service has said it doesn't know.
pub fn check_unknown_searches_are_canceled() {
  for request in Peers.requests.values() {
    unknown = request.calls.first_where(call => call.status == 404) else continue
    expect request.calls.any(call => call.method == "DELETE" and call.at < unknown.at + 1s)
  }
}

// A depot that has refused us is asked for nothing more. Given time, any other is asked for all
// that fits its offer.
pub fn check_only_refusals_stop_a_depot(lost: Manifest) {
  for depot in lost.depots {
    requests = Peers.requests.values().filter(request => request.order.depot == depot.name)
    rejections = requests.filter_map(request => request.rejection())
    refusals = rejections.filter(call => call.status is 401 | 403 | 404 | 405)
    if refusals.map(call => call.at).min() is some(refused) {
      expect requests.all(request => request.arrived < refused + 100ms)  // It was on its way.
      continue
    }

    left = depot.offered_minutes - requests.sum(request => request.charge())
    for place in lost.places.filter(each => lost.depots[each.depot].name == depot.name) {
      if place.search_minutes > left or parcels_held_by(place.name, lost).is_empty() { continue }
      expect requests.any(request => request.order.place == place.name)
    }
  }
}

// This is for a hunt with no finds, in which no place is searched twice or called off.
pub fn check_ends_are_worded(run: CommandResult) {
  for request in Peers.requests.values() {
    words = match (request.calls.filter_map(call => call.answer).last(), request.rejection()) {
      (some(:done(_)), _) => "found nothing"
      (some(:declined), _) => "declined"
      (_, some(call)) => "rejected ({call.status})"
      (_, none) => "no answer"
    }

    order = request.order
    expect has_row(run, "{order.place} {order.depot} {request.charge()} {words}")
    expect run.stderr.contains("{order.depot}: {order.place}: {words}\n")
    expect request.rejection() is none or request.calls.any(call => call.method == "DELETE")
  }
}

// The words for an answer, given where each parcel was first found before it came.
fn words_for(names: [Text], place: Str, found_at: Map<Text, Text>, lost: Manifest) -> Text {
  known = Set.of(names).keys().filter(name => lost.parcels.any(parcel => parcel.name == name))
  new = known.filter(name => not found_at.has(name)).join(", ")
  also = known.filter(name => found_at.get(name) is some(first) and first != place).join(", ")
  match (new.is_empty(), also.is_empty()) {
    (false, false) => "found {new}; also reported {also}"
    (false, true) => "found {new}"
    (true, false) => "also reported {also}"
    (true, true) => if names.is_empty() { "found nothing" } else { "found nothing new" }
  }
}

// Replays the answers in the order of their progress lines, and compares the report with them.
pub fn check_answers_are_worded(lost: Manifest, run: CommandResult) {
  var found_at = Map<Text, Text>(), ends = List<Text>(), latest = Map<Text, Text>()
  for line in run.stderr.lines() {
    [_, place, news] = line.split_text(": ").list() else continue
    if news.starts_with("searching ") and latest.get(place) is some(earlier) {
      expect earlier.starts_with("found parcel")  // Only a new find earns another search.
    }

    if not news.starts_with("found ") and not news.starts_with("also ") { continue }
    names = Peers.reports.get(place) else panic("every place has a list")
    expect news == words_for(names, place, found_at, lost)
    for name in names { _ = found_at.get_or_insert(name, place) }
    ends.push("{place}: {news}")
    latest[place] = news
  }

  expect results(run).sorted() == ends.sorted()
  for row in rows_under(run, "Parcels found") { expect found_at.get(row[0]) == row[1] }
  for row in rows_under(run, "Best remaining leads") {
    if latest.get(row[0]) is some(news) { expect row[3..].join(" ").starts_with("{news} parcel") }
  }
}
