import ./samples { place, small_json }

// Returns what's wrong with the small manifest after one edit.
fn complaint(before: Str, after: Str) -> Text {
  _ = parse(small_json.replace(before, after)) catch e { return "{e}" }
  "nothing"
}

test "names become ids, and what's left out takes its usual value" {
  small = parse(small_json)
  expect small.depots.map(depot => depot.crews) == [1, 2]
  expect small.places.map(each => each.search_minutes) == [10, 5, 20, 8]
  expect small.places.map(each => Int(each.depot)) == [0, 1, 1, 0]
  expect small.parcels[3].held_by == [place("truck-1"), place("bag-2")]
}

test "a place that held a parcel twice counts once" {
  twice = parse(small_json.replace(`["truck-1", "bag-2"]`, `["bag-2", "truck-1", "bag-2"]`))
  expect twice.parcels[3].held_by == [place("bag-2"), place("truck-1")]
}

test "names are unique, and refer to something" {
  expect complaint(`"name": "York"`, `"name": "Leeds"`) == "Leeds is listed twice in depots"
  expect complaint(`"name": "bag-2"`, `"name": "bag-1"`) == "bag-1 is listed twice in places"
  expect complaint(`"name": "B"`, `"name": "A"`) == "A is listed twice in parcels"
  expect complaint(`"name": "York"`, `"name": "Hull"`) == "bag-1 is at York, which isn't in depots"
  expect complaint(`"bag-2"]`, `"bag-3"]`) == "D was held by bag-3, which isn't in places"
}

test "a value that makes no sense is refused, and so is a misspelled field" {
  expect complaint(": 20", ": -1").contains("can't be negative")
  expect complaint(": 8", ": 0").contains("must be at least 1")
  expect complaint(`"crews": 2`, `"crews": 0`).contains("must be at least 1")
  expect complaint(`"A"`, `" "`).contains("can't be blank")
  expect complaint(`"kind": "cage"`, `"kind": "van"`).contains("places[0].kind")
  expect complaint("search_minutes", "minutes").contains("Did you mean search_minutes?")
}
