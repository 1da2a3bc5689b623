import ./hunt { SearchId }
import ./manifest { ParcelId, PlaceId }
import ./samples {
  ParcelRow, Sketch, finding, has_originals_first, one_depot_json, place, small, small_json,
}

// Requests all that the planner wants now, and returns the places' names.
fn request_all(edit hunt: Hunt, time_left: Duration = 1h) -> List<Text> {
  var names = List<Text>()
  while next_place(hunt, time_left, poll: 0s) is some(chosen) {
    expect hunt.request(chosen) is not none
    names.push(hunt.lost.places[chosen].name)
  }

  names
}

fn first_search(hunt: Hunt) -> SearchId { SearchId.at(hunt.searches, 0) }

fn small_with(before: Str, after: Str) -> Hunt {
  Hunt.new(manifest.parse(small_json.replace(before, after)))
}

test "every crew starts on its depot's best place" {
  var hunt = Hunt.new(small())
  expect request_all(edit hunt) == ["cage-1", "bag-1", "truck-1"]
}

test "a crew moves on unless it found something" {
  var hunt = Hunt.new(small())
  _ = request_all(edit hunt)
  hunt.acknowledge(first_search(hunt))
  match each("empty", "declined", "canceled", "overdue") {
    "empty" => hunt.settle(first_search(hunt), finding([]))
    "declined" => hunt.settle(first_search(hunt), :declined)
    "canceled" => hunt.settle(first_search(hunt), :canceled)
    else => hunt.mark_overdue(first_search(hunt))
  }

  expect request_all(edit hunt) == ["bag-2"]
}

test "a place that gave up one parcel is searched again for its companions" {
  var hunt = Hunt.new(small())
  _ = request_all(edit hunt)
  hunt.settle(first_search(hunt), finding(["A"]))
  expect request_all(edit hunt) == ["cage-1"]
}

test "a place that could explain nothing isn't searched" {
  var hunt = Hunt.new(small())
  _ = request_all(edit hunt)
  hunt.settle(first_search(hunt), finding(["A", "B", "C", "D"]))
  expect request_all(edit hunt).is_empty()
}

test "a search has to fit before the deadline, and in the depot's offer" {
  var hurried = Hunt.new(small())
  expect request_all(edit hurried, 8m) == ["bag-2", "bag-1"]

  var poor = small_with(`"offered_minutes": 20`, `"offered_minutes": 9`)
  expect request_all(edit poor) == ["bag-2", "bag-1", "truck-1"]
}

fn offering(minutes: Int) -> Budget { Budget { minutes, crew_times: [1h], poll: 0s } }

test "a quick search goes first, unless it would crowd out a better one" {
  quick = Candidate { place: place("bag-1"), score: 1.0, minutes: 1 }
  rich = Candidate { place: place("truck-1"), score: 9.0, minutes: 20 }
  expect best_first_search([rich, quick], offering(21)) == quick.place
  expect best_first_search([rich, quick], offering(20)) == rich.place
  expect best_first_search([rich, quick], offering(19)) == quick.place
  expect best_first_search([rich, quick], offering(0)) is none

  // The long one isn't worth more than two quick ones.
  other = Candidate { ..quick, place: place("bag-2") }
  expect best_first_search([Candidate { ..rich, score: 2.0 }, quick, other], offering(20))
    == quick.place
}

test "a quick search goes first if another crew will have time for the better one" {
  sizes = [(15, 18), (20, 20), (10, 40)]
  var hunt = Hunt.new(manifest.parse(one_depot_json(offer: 100, crews: 2, sizes)))
  expect hunt.request(PlaceId.at(hunt.lost.places, 2)) is not none

  // The other crew is busy for ten minutes, and then has 20 left, or 14.
  (time_left, first) = each((30m, "place0"), (24m, "place1"))
  expect next_place(hunt, time_left, poll: 0s).map(id => hunt.lost.places[id].name) == first
}

test "an enormous search is left alone" {
  var hunt = small_with(": 8", ": {Int.max_value()}")
  expect request_all(edit hunt) == ["cage-1", "bag-1", "truck-1"]
}

// ## Any hunt

type Event =
  | is_acknowledged
  | is_unknown
  | is_rejected(is_refusal: Bool)
  | runs_late
  | finds(List<ParcelRow>)
  | is_declined
  | is_canceled(is_confirmed: Bool)
  | outlives_its_run
  | is_turned_away
  | is_never_sent

type MinutesLeft = Int where 0 <= it <= 20

// Says whether NOTES.md and README.md let a search of the place start now. The first
// `earlier` searches were requested by earlier runs.
fn may_start(hunt: Hunt, earlier: Size, id: PlaceId, minutes_left: Int) -> Bool {
  wanted = hunt.lost.places[id]
  depot = hunt.lost.depots[wanted.depot]
  at_depot = hunt.searches.filter(search => hunt.lost.places[search.place].depot == wanted.depot)
  spent = at_depot.filter(search => search.is_charged).sum(search => search.minutes)
  is_due = match hunt.searches.last_where(search => search.place == id)?.status {
    none => true
    some(:searched(findings)) => findings.new_finds.size > 0
    some(:declined | :rejected(_) | :unsent | :canceled) =>
      not hunt.searches[earlier..].any(search => search.place == id)
    some(_) => false
  }

  is_due
    and not hunt.refusing.has(wanted.depot)
    and hunt.sought_at(id).size > 0
    and wanted.search_minutes <= minutes_left
    and at_depot.count(
      search => search.status is :requested | :running | :stopping | :withdrawing(_)
    ) < depot.crews
    and spent + wanted.search_minutes <= depot.offered_minutes
}

fn start_all_that_may(edit hunt: Hunt, earlier: Size, minutes_left: Int) {
  while next_place(hunt, 1m * minutes_left, poll: 0s) is some(chosen) {
    expect may_start(hunt, earlier, chosen, minutes_left)
    expect hunt.request(chosen) is not none
  }

  for id: PlaceId, _ in hunt.lost.places { expect not may_start(hunt, earlier, id, minutes_left) }
}

test "only allowed searches start, and no crew is idle while it could start one" (
  sketch: Sketch,
  events: List<(u8, Event, MinutesLeft)>,
) {
  var hunt = Hunt.new(sketch.manifest()), earlier: Size = 0
  start_all_that_may(edit hunt, earlier, 20)
  for (pick, event, minutes_left) in events {
    var open = List<SearchId>()
    for id: SearchId, search in hunt.searches {
      if search.status is :requested | :running | :overdue | :stopping | :withdrawing(_) {
        open.push(id)
      }
    }

    if not open.is_empty() {
      id = open[Int(pick) % open.size]
      match event {
        :is_acknowledged => hunt.acknowledge(id)
        :is_unknown => hunt.withdraw(id)
        :is_rejected(is_refusal) => hunt.reject(id, if is_refusal { 403 } else { 422 })
        :runs_late => hunt.mark_overdue(id)
        :finds(rows) => {
          found = rows.map(row => ParcelId.at(hunt.lost.parcels, row))
          hunt.settle(id, :searched(hunt.lost.parcel_names(found), found))
        }
        :is_declined => hunt.settle(id, :declined)
        :is_canceled(is_confirmed) =>
          hunt.settle(id, if is_confirmed { :canceled } else { :unconfirmed })
        :outlives_its_run => {
          earlier = hunt.searches.size
          hunt.carry_on()
        }
        :is_turned_away => {
          hunt.reject(id, 422)
          hunt.settle(id, :canceled)
          if hunt.searches[id].status is :rejected(_) { hunt.give_back(id) }
        }
        :is_never_sent => {
          hunt.settle(id, :unsent)
          hunt.give_back(id)
        }
      }
    }

    start_all_that_may(edit hunt, earlier, minutes_left)

    // No minutes are being spent on a place that could explain nothing.
    for search in hunt.searches {
      if search.status.is_open() { expect hunt.sought_at(search.place).size > 0 }
    }
  }
}

test "of two equal places, the earlier is searched first" (sketch: Sketch) {
  var hunt = Hunt.new(sketch.manifest_with_twins())
  expect has_originals_first(request_all(edit hunt))
}

// ## What a crew covers in a whole hunt

type SearchMinutes = Int where 1 <= it <= 20
type ParcelCount = Int where 1 <= it <= 20
type Limit = Int where 1 <= it <= 60

// Runs one search after another. Each comes up empty, so the other places' scores don't change.
fn score_covered(take hunt: Hunt, deadline: Int) -> F64 {
  score = scores.score_places(hunt.lost, hunt.evidence)
  var covered = 0.0, minutes_left = deadline
  while next_place(hunt, 1m * minutes_left, poll: 0s) is some(chosen) {
    hunt.settle(hunt.request(chosen) else panic("it fits"), finding([]))
    covered += score[chosen]
    minutes_left -= hunt.lost.places[chosen].search_minutes
  }

  covered
}

test "a crew covers half of what's possible, and as much as the richest places that fit" (
  sizes: [(SearchMinutes, ParcelCount); 5],
  offer: Limit,
  deadline: Limit,
) {
  hunt = Hunt.new(manifest.parse(one_depot_json(offer, 1, sizes.map(((m, n)) => (Int(m), Int(n))))))
  score = scores.score_places(hunt.lost, hunt.evidence).items
  ascending = score.sorted()
  covered = score_covered(hunt, deadline) + 1e-6
  for choice in 0..(1 << sizes.size) {
    rows = List.filled_by(sizes.size, row => row).filter(row => (choice >> row) & 1 == 1)
    if rows.sum(row => sizes[row].0) > min(offer, deadline) { continue }
    possible = rows.map(row => score[row]).sorted()
    expect covered >= possible.sum() / 2.0
    if possible == ascending.last_items(rows.size) { expect covered >= possible.sum() }
  }
}
