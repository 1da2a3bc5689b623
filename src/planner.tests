import ./hunt { SearchId }
import ./manifest
import ./samples { parcel, place, small, small_json }

// Requests all that the planner wants now, and returns the places' names.
fn request_all(edit hunt: Hunt, time_left: Duration = 1h) -> List<Text> {
  var names = List<Text>()
  while next_place(hunt, time_left) is some(chosen) {
    expect hunt.request(chosen) is not none
    names.push(hunt.lost.places[chosen].name)
  }

  names
}

fn first_search(hunt: Hunt) -> SearchId { SearchId.at(hunt.searches, 0) }

fn small_with(before: Str, after: Str) -> Hunt {
  Hunt.new(manifest.parse(small_json.replace(before, after)))
}

test "every crew starts on its depot's best place" {
  var hunt = Hunt.new(small())
  expect request_all(edit hunt) == ["cage-1", "bag-1", "truck-1"]
}

test "a crew moves on unless it found something" {
  var hunt = Hunt.new(small())
  _ = request_all(edit hunt)
  match each("empty", "declined", "unanswered", "overdue") {
    "empty" => hunt.settle(first_search(hunt), :searched([]))
    "declined" => hunt.settle(first_search(hunt), :declined)
    "unanswered" => hunt.settle(first_search(hunt), :no_answer)
    else => hunt.mark_overdue(first_search(hunt))
  }

  expect request_all(edit hunt) == ["bag-2"]
}

test "a place that gave up one parcel is searched again for its companions" {
  var hunt = Hunt.new(small())
  _ = request_all(edit hunt)
  hunt.settle(first_search(hunt), :searched([parcel("A")]))
  expect request_all(edit hunt) == ["cage-1"]
}

test "a place that could explain nothing isn't searched" {
  var hunt = Hunt.new(small())
  _ = request_all(edit hunt)
  hunt.settle(first_search(hunt), :searched(["A", "B", "C", "D"].map(name => parcel(name))))
  expect request_all(edit hunt).is_empty()
}

test "a search has to fit before the deadline, and in the depot's offer" {
  var hurried = Hunt.new(small())
  expect request_all(edit hurried, 8m) == ["bag-2", "bag-1"]

  var poor = small_with(`"offered_minutes": 20`, `"offered_minutes": 9`)
  expect request_all(edit poor) == ["bag-2", "bag-1", "truck-1"]
}

test "a quick search goes first, unless it would crowd out a better one" {
  quick = Candidate { place: place("bag-1"), score: 1.0, minutes: 1 }
  rich = Candidate { place: place("truck-1"), score: 9.0, minutes: 20 }
  expect best_first_search([rich, quick], 21) == quick.place
  expect best_first_search([rich, quick], 20) == rich.place
  expect best_first_search([rich, quick], 19) == quick.place
  expect best_first_search([rich, quick], 0) is none
}

test "an enormous search is left alone" {
  var hunt = small_with(": 8", ": {Int.max_value()}")
  expect request_all(edit hunt) == ["cage-1", "bag-1", "truck-1"]
}
