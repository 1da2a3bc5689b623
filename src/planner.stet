// Chooses the place to search next.
import ./hunt { Hunt, Status, minutes_requested }
import ./manifest { DepotId, PlaceId }
import ./scores { comparable }

data Candidate { place: PlaceId, score: F64, minutes: Int }

// Returns a place whose search should start now, or none if no free crew has anything to do.
pub fn next_place(hunt: Hunt, time_left: Duration) -> PlaceId? {
  // The search fits in its depot's offer, so it won't be refused, and before the deadline.
  claim if result is some(chosen) {
    place = hunt.lost.places[chosen]
    minutes_requested(hunt.searches, place.depot) + place.search_minutes
        <= hunt.lost.depots[place.depot].offered_minutes
      and 1m * place.search_minutes <= time_left
  }

  var busy_crews = SideTable<DepotId, Int>.filled(hunt.lost.depots, 0)
  var is_available = SideTable<PlaceId, Bool>.filled(hunt.lost.places, true)
  for search in hunt.searches {
    if search.status.holds_crew() { busy_crews[search.depot] += 1 }
    is_available[search.place] = invites_another_search(search.status)
  }

  score = scores.score_places(hunt.lost, hunt.evidence)
  var candidates = SideTable<DepotId, List<Candidate>>.filled(hunt.lost.depots, [])
  for id: PlaceId, place in hunt.lost.places {
    invariant every row, listed in candidates.items {
      every each in listed {
        hunt.lost.places.get(Int(each.place)) is some(its)
          and Int(its.depot) == row
          and its.search_minutes == each.minutes
          and 1m * each.minutes <= time_left
      }
    }

    minutes = place.search_minutes
    if is_available[id] and score[id] > 0.0 and 1m * minutes <= time_left {
      candidates[place.depot].push(Candidate { place: id, score: score[id], minutes })
    }
  }

  for id: DepotId, depot in hunt.lost.depots {
    if busy_crews[id] >= depot.crews { continue }
    if best_first_search(candidates[id], hunt.minutes_left(id)) is some(place) { return place }
  }

  none
}

// Only a place that has just given up a parcel is worth more of a depot's time.
fn invites_another_search(latest: Status) -> Bool {
  latest is :searched(found) and not found.is_empty()
}

// Prefers the most parcels per minute. But a short search can leave too few minutes for a long one
// that's worth more than all that would then fit, and in that case the long one goes first.
fn best_first_search(candidates: [Candidate], minutes_left: Int) -> PlaceId? {
  claim (result is none) == every each in candidates { each.minutes > minutes_left }
  claim if result is some(chosen) {
    any each in candidates { each.place == chosen and each.minutes <= minutes_left }
  }

  by_yield = candidates
    .filter(each => each.minutes <= minutes_left)
    .sorted_by(each => -comparable(each.score / F64(each.minutes)))
  richest = try by_yield.max_by(each => comparable(each.score))

  var unspent = minutes_left, expected_finds = 0.0
  for each in by_yield {
    if each.minutes <= unspent {
      unspent -= each.minutes
      expected_finds += each.score
    }
  }

  if comparable(richest.score) > comparable(expected_finds) {
    richest.place
  } else {
    by_yield[0].place
  }
}
