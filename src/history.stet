// Rebuilds a hunt from what its journal says of the earlier runs.
import ./hunt { Hunt, SearchId, Status }
import ./journal { End, Entry, PublicId }
import ./manifest { Manifest, PlaceId }

// `open` has the searches with no end line, by their ids at the service.
pub data History { hunt: Hunt, open: List<(SearchId, PublicId)> = [] }

pub data Overspent { depot: Text }

pub Overspent is Shown {
  fn text(self) -> Text { "it has more minutes for {@depot} than the manifest offers" }
}

pub fn replay(take entries: List<Entry>, lost: Manifest) -> History {
  // Each request line has its search, in order, and no refusal is carried over.
  claim if succeeds {
    result.hunt.lost == lost
      and result.hunt.searches.map(search => search.place) == places_requested(old entries)
      and result.hunt.carried_over == result.hunt.searches.size
      and result.hunt.refusing.is_empty()
  }

  // Each is charged, unless an end line says that its minutes came back.
  claim if succeeds {
    every row, search in result.hunt.searches {
      search.is_charged == not came_back(row, old entries)
    }
  }

  // Minutes that came back don't count even until their end line, since the offer may be lower now.
  given_back = given_back_searches(entries)
  var hunt = Hunt.new(lost), open = List<PublicId?>()
  for done, entry in take entries {
    // The searches so far are the request lines so far.
    invariant hunt.searches.map(search => search.place) == places_requested((old entries)[..done])

    // Each is already charged as it will be in the end.
    invariant every row, search in hunt.searches { search.is_charged == not given_back.has(row) }

    match take entry {
      :request(public_id, place) => {
        if given_back.get(hunt.searches.size) is some(status) {
          hunt.recall_given_back(place, status)
        } else if hunt.request(place) is none {
          fail Overspent { depot: lost.depots[lost.places[place].depot].name }
        }

        open.push(public_id)
      }
      :end(row, end) => {
        replay_end(edit hunt, SearchId.at(hunt.searches, row), end)
        open[row] = none
      }
    }
  }

  hunt.carry_on()
  var history = History { hunt }
  for row, public_id in open {
    if public_id is some(id) {
      history.open.push((SearchId.at(history.hunt.searches, row), id))
    }
  }

  history
}

spec fn places_requested(entries: [Entry]) -> [PlaceId] {
  entries.filter_map(entry => if entry is :request(_, place) { place } else { none })
}

spec fn came_back(row: Int, entries: [Entry]) -> Bool {
  any entry in entries {
    entry is :end(ended, :rejected(_, false) | :unsent) and ended == row
  }
}

// Returns the status of each search whose minutes came back, by its row.
fn given_back_searches(entries: [Entry]) -> Map<Size, Status> {
  claim every row: Size { result.has(row) == came_back(row, entries) }

  var statuses = Map<Size, Status>()
  for done, entry in entries {
    // It has the searches whose minutes came back by the lines so far.
    invariant every row: Size { statuses.has(row) == came_back(row, entries[..done]) }

    if entry is :end(row, :rejected(http_status, false)) { statuses[row] = :rejected(http_status) }
    if entry is :end(row, :unsent) { statuses[row] = :unsent }
  }

  statuses
}

fn replay_end(edit hunt: Hunt, id: SearchId, take end: End) {
  // Only a `done` line changes what the scores are worked out from.
  claim if (old end) is not :done(_) { identical(hunt.evidence, (old hunt).evidence) }

  // By today's manifest, it may have been unneeded from the start.
  if end is :declined | :canceled { hunt.call_off_unneeded() }
  match take end {
    :done(names) => {
      (found, _) = hunt.lost.identify(names)
      hunt.settle(id, :searched(names, found))
    }
    :declined => hunt.settle(id, :declined)
    :canceled => hunt.settle(id, :canceled)
    :rejected(http_status, _) => hunt.recall_rejection(id, http_status)
    :unsent => {}  // It was recalled as unsent at its request line.
  }
}
