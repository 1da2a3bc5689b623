// Rebuilds a hunt from what its journal says of the earlier runs.
import ./hunt { Hunt, Outcome, SearchId, Status }
import ./journal { End, Entry, PublicId }
import ./manifest { Manifest, PlaceId }

// `open` has the searches with no end line, by their ids at the service.
pub data History { hunt: Hunt, open: List<(SearchId, PublicId)> = [] }

pub data Overspent { depot: Text }

pub Overspent is Shown {
  fn text(self) -> Text { "it has more minutes for {@depot} than the manifest offers" }
}

pub fn replay(take entries: List<Entry>, lost: Manifest) -> History {
  // Each request line has its search, in order, and no refusal is carried over.
  claim if succeeds {
    result.hunt.lost == lost
      and result.hunt.searches.map(search => search.place) == places_requested(old entries)
      and result.hunt.carried_over == result.hunt.searches.size
      and result.hunt.refusing.is_empty()
  }

  // Each is charged, unless an end line says that its minutes came back.
  claim if succeeds {
    every row, search in result.hunt.searches {
      search.is_charged == not came_back(row, old entries)
    }
  }

  failed = failed_requests(entries)
  var hunt = Hunt.new(lost), open = List<PublicId?>()
  for done, entry in take entries {
    // The searches so far are the request lines so far.
    invariant hunt.searches.map(search => search.place) == places_requested((old entries)[..done])

    // Each is already charged as it will be in the end.
    invariant every row, search in hunt.searches {
      search.is_charged == not failed.given_back.has(row)
    }

    match take entry {
      :request(public_id, place) => {
        row = hunt.searches.size
        fits = if failed.statuses.get(row) is some(status) {
          hunt.recall(place, status, is_charged: not failed.given_back.has(row))
        } else {
          hunt.request(place) is not none
        }

        if not fits {
          fail Overspent { depot: lost.depots[lost.places[place].depot].name }
        }

        open.push(public_id)
      }
      :end(row, end) => {
        replay_end(edit hunt, SearchId.at(hunt.searches, row), end)
        open[row] = none
      }
    }
  }

  hunt.carry_on()
  var history = History { hunt }
  for row, public_id in open {
    if public_id is some(id) {
      history.open.push((SearchId.at(history.hunt.searches, row), id))
    }
  }

  history
}

spec fn places_requested(entries: [Entry]) -> [PlaceId] {
  entries.filter_map(entry => if entry is :request(_, place) { place } else { none })
}

spec fn came_back(row: Int, entries: [Entry]) -> Bool {
  any entry in entries {
    entry is :end(ended, :rejected(_, false) | :unsent) and ended == row
  }
}

// The rejected and unsent searches, by row. Each is recalled whole at its request line. Minutes
// that came back mustn't count even until their end line, since the offer may be lower now.
data FailedRequests { statuses: Map<Size, Status> = Map(), given_back: Set<Size> = Set() }

fn failed_requests(entries: [Entry]) -> FailedRequests {
  claim every row: Size { result.given_back.has(row) == came_back(row, entries) }
  claim every row in result.given_back { result.statuses.has(row) }

  var failed = FailedRequests {}
  for done, entry in entries {
    // It has the searches whose minutes came back by the lines so far.
    invariant every row: Size {
      failed.given_back.has(row) == came_back(row, entries[..done])
    }

    :end(row, end) = entry else continue
    if end is :rejected(http_status, _) { failed.statuses[row] = :rejected(http_status) }
    if end is :unsent { failed.statuses[row] = :unsent }
    if end is :rejected(_, false) | :unsent { failed.given_back.add(row) }
  }

  failed
}

fn replay_end(edit hunt: Hunt, id: SearchId, take end: End) {
  // Only a `done` line changes what the scores are worked out from.
  claim if (old end) is not :done(_) { identical(hunt.evidence, (old hunt).evidence) }

  outcome = outcome_of(end, hunt.lost) else return

  // By today's manifest, it may have been unneeded from the start.
  if outcome is :declined | :canceled { hunt.call_off_unneeded() }
  hunt.settle(id, outcome)
}

// Returns none for a failed request, which has nothing left to settle.
fn outcome_of(take end: End, lost: Manifest) -> Outcome? {
  match take end {
    :done(names) => {
      (found, _) = lost.identify(names)
      :searched(names, found)
    }
    :declined => :declined
    :canceled => :canceled
    :rejected(_, _) | :unsent => none
  }
}
