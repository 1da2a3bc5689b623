import ./plain_scores { Facts }
import ./samples { ParcelRow, PlaceRow, Sketch, parcel, place, small }

fn score(name: Str, evidence: Evidence) -> F64 { score_places(small(), evidence)[place(name)] }

fn searched(name: Str, found: [Str]) -> Evidence {
  Evidence {
    found_at: Map.of(found, each => (parcel(each), place(name))),
    times_searched: Map.of_pairs([(place(name), 1)]),
  }
}

test "a place that could explain more losses scores higher" {
  // The suspicions are 3, 2, 2 and 1. A, B and C each give the cage 3/6, and D gives bag-2 1/4.
  scores = score_places(small(), Evidence {})
  expect scores.items.map(each => each.to_fixed(2)) == ["1.50", "0.67", "0.83", "0.25"]
}

test "an empty search moves the suspicion to the parcels' other places" {
  after = searched("cage-1", [])
  expect score("cage-1", after) < score("bag-1", after)
  expect score("bag-1", after) > score("bag-1", Evidence {})
  expect score("bag-2", after) == score("bag-2", Evidence {})
}

test "a find points to the same place for the parcels that traveled with it" {
  // B is the only parcel left that bag-1 held. Its share was 1/3, and 1/9 after an empty search.
  expect score("bag-1", searched("bag-1", ["A"])) > 0.4
}

test "a find elsewhere makes the places that the parcel came through less suspect" {
  // C came through the truck safely, so D is likelier to be in its other place.
  expect score("bag-2", searched("cage-1", ["C"])) > score("bag-2", Evidence {})
}

test "a place that gave up several parcels stops being the best lead once it comes up empty" {
  var evidence = searched("cage-1", ["A", "B"])
  _ = evidence.add_search(place("cage-1"), [])
  expect score("cage-1", evidence) < score("bag-2", evidence)
}

test "a place whose parcels are all found scores nothing" {
  expect score("bag-1", searched("bag-1", ["A", "B"])) == 0.0
}

test "rounding hides the noise in a sum, but not a real difference" {
  expect comparable(0.1 + 0.2) == comparable(0.3) and comparable(0.7 + 0.2 + 0.1) == 1.0
  for score in [1e-30, 0.3, 1.0, 6000.0] {
    expect comparable(score) < comparable(score * 1.000000001)
  }
}

test "an empty search lowers its own place and no other" (
  sketch: Sketch,
  finds: List<(ParcelRow, PlaceRow)>,
  empty_searches: List<PlaceRow>,
) {
  lost = sketch.manifest()
  var evidence = Evidence {}
  for (what, where_found) in finds {
    evidence.found_at[ParcelId.at(lost.parcels, what)] = PlaceId.at(lost.places, where_found)
  }

  for row in empty_searches {
    before = score_places(lost, evidence)
    evidence.times_searched.increment(PlaceId.at(lost.places, row))
    after = score_places(lost, evidence)
    for other, now in after.items {
      was = before.items[other]
      expect if other == row and was > 0.0 { now < was } else { now >= was }
    }

    // The places never claim more parcels than are missing.
    expect after.items.sum() <= F64(lost.parcels.size - evidence.found_at.size)
  }
}

test "the scores are the ones that README.md describes" (
  sketch: Sketch,
  answers: List<(PlaceRow, List<ParcelRow>)>,
) {
  lost = sketch.manifest()
  var evidence = Evidence {}, facts = Facts { lost, found_at: Map(), searched: [] }
  for (row, found) in answers {
    parcels = found.map(each => ParcelId.at(lost.parcels, each))
    _ = evidence.add_search(PlaceId.at(lost.places, row), parcels)
    facts.searched.push("place{row}")
    for each in found {
      _ = facts.found_at.get_or_insert("parcel{each}", "place{row}")
    }
  }

  for row, actual in score_places(lost, evidence).items {
    expected = facts.score("place{row}")
    expect (actual - expected).abs() <= expected * 1e-12  // Only the rounding may differ.
  }
}
