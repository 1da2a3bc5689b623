// Chooses the place to search next.
import ./hunt { Hunt, Search, Status, minutes_requested }
import ./manifest { DepotId, PlaceId }
import ./scores { comparable }

data Candidate { place: PlaceId, score: F64, minutes: Int }

// What a depot can still spend.
data Budget {
  minutes: Int,                // the rest of its offer
  crew_times: List<Duration>,  // how long each crew will have before the deadline, once it's free
  poll: Duration,              // how long a crew may wait until its search is seen to have ended
}

// Returns a place whose search should start now, or none if no free crew has anything to do.
pub fn next_place(hunt: Hunt, time_left: Duration, poll: Duration) -> PlaceId? {
  // The hunt will accept the search, and it fits before the deadline.
  claim if result is some(chosen) {
    place = hunt.lost.places[chosen]
    minutes_requested(hunt.searches, place.depot) + place.search_minutes
        <= hunt.lost.depots[place.depot].offered_minutes
      and not hunt.refusing.has(place.depot)
      and 1m * place.search_minutes <= time_left
  }

  // A crew is free for it. Of the searches that are open, only an overdue one holds none.
  claim if result is some(chosen) {
    depot = hunt.lost.places[chosen].depot
    crews_held(hunt.searches, Int(depot)) < hunt.lost.depots[depot].crews
  }

  // A search that's under way is reckoned to have all its minutes still to go.
  var busy_crews = SideTable<DepotId, List<Duration>>.filled(hunt.lost.depots, [])
  var is_available = SideTable<PlaceId, Bool>.filled(hunt.lost.places, true)
  for done, search in hunt.searches {
    invariant every row, times in busy_crews.items {
      times.size == crews_held(hunt.searches[..done], row)
    }

    if search.status.holds_crew() {
      busy_crews[search.depot].push(time_left - 1m * search.minutes - poll)
    }

    is_available[search.place] = invites_another_search(search.status, done < hunt.carried_over)
  }

  score = scores.score_places(hunt.lost, hunt.evidence)
  var candidates = SideTable<DepotId, List<Candidate>>.filled(hunt.lost.depots, [])
  for id: PlaceId, place in hunt.lost.places {
    invariant every row, listed in candidates.items {
      every each in listed {
        hunt.lost.places.get(Int(each.place)) is some(its)
          and Int(its.depot) == row
          and its.search_minutes == each.minutes
          and 1m * each.minutes <= time_left
      }
    }

    minutes = place.search_minutes
    if is_available[id] and score[id] > 0.0 and 1m * minutes <= time_left {
      candidates[place.depot].push(Candidate { place: id, score: score[id], minutes })
    }
  }

  for id: DepotId, depot in hunt.lost.depots {
    usable_crews = min(depot.crews - busy_crews[id].size, candidates[id].size)
    if usable_crews <= 0 or hunt.refusing.has(id) { continue }
    crew_times = List.filled(usable_crews, time_left) + busy_crews[id]
    budget = Budget { minutes: hunt.minutes_left(id), crew_times, poll }
    if best_first_search(candidates[id], budget) is some(place) { return place }
  }

  none
}

spec fn crews_held(searches: [Search], depot: Int) -> Int {
  searches.count(search => {
    Int(search.depot) == depot
      and search.status is :requested | :running | :stopping | :withdrawing(_)
  })
}

// A place is worth more of a depot's time only if it has just given up a parcel, or if an earlier
// run's search of it came to nothing.
fn invites_another_search(latest: Status, is_carried_over: Bool) -> Bool {
  match latest {
    :searched(findings) => not findings.new_finds.is_empty()
    :declined | :rejected(_) | :unsent | :canceled => is_carried_over
    else => false
  }
}

// Prefers the most parcels per minute. But short searches can crowd out long ones that are worth
// more, so it takes the richest place if going by score alone would cover more of the parcels.
fn best_first_search(candidates: [Candidate], budget: Budget) -> PlaceId? {
  claim (result is none) == every each in candidates { each.minutes > budget.minutes }
  claim if result is some(chosen) {
    any each in candidates { each.place == chosen and each.minutes <= budget.minutes }
  }

  by_yield = candidates
    .filter(each => each.minutes <= budget.minutes)
    .sorted_by(each => -comparable(each.score / F64(each.minutes)))
  if by_yield.is_empty() { return none }

  by_score = by_yield.sorted_by(each => -comparable(each.score))
  is_crowded =
    comparable(expected_finds(by_score, budget)) > comparable(expected_finds(by_yield, budget))
  if is_crowded { by_score[0].place } else { by_yield[0].place }
}

// Adds up the scores of the searches that would fit, if each in turn went to the first free crew.
fn expected_finds(queue: [Candidate], budget: Budget) -> F64 {
  var unspent = budget.minutes, total = 0.0
  var crews = Heap.of(budget.crew_times, is_free_sooner)
  for each in queue {
    time_left = crews.peek() else panic("a crew is free")
    duration = 1m * each.minutes
    if each.minutes > unspent or duration > time_left { continue }
    crews.replace_first(time_left - duration - budget.poll, is_free_sooner)
    unspent -= each.minutes
    total += each.score
  }

  total
}

fn is_free_sooner(time_left: Duration, others_time_left: Duration) -> Bool {
  time_left > others_time_left
}
