// Rebuilds a hunt from what its journal says of the earlier runs.
import ./hunt { Hunt, SearchId }
import ./journal { End, Entry, PublicId }
import ./manifest { Manifest }

// `open` has the searches with no end line, by their ids at the service.
pub data History { hunt: Hunt, open: List<(SearchId, PublicId)> = [] }

pub data Overspent { depot: Text }

pub Overspent is Shown {
  fn text(self) -> Text { "it has more minutes for {@depot} than the manifest offers" }
}

pub fn replay(entries: [Entry], lost: Manifest) -> History {
  var hunt = Hunt.new(lost), open = List<PublicId?>()
  for entry in entries {
    match entry {
      :request(public_id, place) => {
        _ = hunt.request(place)
          else fail Overspent { depot: lost.depots[lost.places[place].depot].name }
        open.push(public_id)
      }
      :end(row, end) => {
        replay_end(edit hunt, SearchId.at(hunt.searches, row), end)
        open[row] = none
      }
    }
  }

  hunt.carry_on()
  var history = History { hunt }
  for row, public_id in open {
    if public_id is some(id) {
      history.open.push((SearchId.at(history.hunt.searches, row), id))
    }
  }

  history
}

fn replay_end(edit hunt: Hunt, id: SearchId, end: End) {
  match end {
    :done(names) => {
      (parcels, strangers) = hunt.lost.identify(names)
      hunt.settle(id, :searched(parcels, strangers.size))
    }
    :declined | :canceled => {
      // By today's manifest, it may have been unneeded from the start.
      hunt.call_off_unneeded()
      hunt.settle(id, if end is :declined { :declined } else { :no_answer })
    }
    :rejected(http_status) => hunt.recall_rejection(id, http_status)
  }
}
