// The journal has a line for each search's request, and one for its end. README.md has the format.
import json { Json }
import ./manifest { Manifest, PlaceId }

// A search's id at the service.
pub type PublicId = Text
  where not it.is_empty() and it.bytes.all(byte => byte is 'a'..='z' | 'A'..='Z' | '0'..='9' | '-')

pub type HttpStatus = u16 where 100 <= it <= 599

pub type End =
  | done(found: List<Text>)
  | declined
  | canceled
  | rejected(code: HttpStatus, is_charged: Bool)
  | unsent

pub type Line =
  | request(id: PublicId, depot: Text, place: Text, minutes: Int)
  | end(id: PublicId, End)

// A line as it's written, which has only the fields of its kind.
data Written {
  id: PublicId,
  depot: Text? = none,
  place: Text? = none,
  minutes: Int? = none,
  status: Word? = none,
  found: List<Text>? = none,
  code: HttpStatus? = none,
  charged: Bool? = none,  // either false or left out
}

type Word = done | declined | canceled | rejected | unsent

Written is Json {
  is_saved = true
  null_is_none = false
}

// Returns the line without its newline.
pub fn Line.encode(self) -> Text {
  json.encode(match self {
    :request(id, depot, place, minutes) => Written { id, depot, place, minutes }
    :end(id, :done(found)) => Written { id, status: :done, found }
    :end(id, :declined) => Written { id, status: :declined }
    :end(id, :canceled) => Written { id, status: :canceled }
    :end(id, :rejected(code, true)) => Written { id, status: :rejected, code }
    :end(id, :rejected(code, false)) => Written { id, status: :rejected, code, charged: false }
    :end(id, :unsent) => Written { id, status: :unsent }
  })
}

fn decode(text: [u8]) -> Line? {
  written = json.decode_strict<Written>(text) catch _ { return none }
  Written { id, depot, place, minutes, status, found, code, charged } = take written
  if status is none and found is none and code is none and charged is none {
    return :request(id, try depot, try place, try minutes)
  }

  if depot is not none or place is not none or minutes is not none { return none }
  match (try status, found, code, charged) {
    (:done, some(names), none, none) => :end(id, :done(names))
    (:declined, none, none, none) => :end(id, :declined)
    (:canceled, none, none, none) => :end(id, :canceled)
    (:rejected, none, some(number), none) => :end(id, :rejected(number, is_charged: true))
    (:rejected, none, some(number), some(false)) => :end(id, :rejected(number, is_charged: false))
    (:unsent, none, none, none) => :end(id, :unsent)
    else => none
  }
}

// A line that agrees with the manifest and the lines before it. `row` counts the request lines.
pub type Entry = request(id: PublicId, place: PlaceId) | end(row: Size, End)

pub data BadLine { number: Int, flaw: Flaw }

pub type Flaw =
  | wrong_form
  | requested_twice(id: Text)
  | ended_twice(id: Text)
  | not_requested(id: Text)
  | unknown_place(place: Text)
  | mismatch(place: Text, depot: Text, minutes: Int)  // with what the manifest has

pub BadLine is Shown {
  fn text(self) -> Text {
    why = match @flaw {
      :wrong_form => "it isn't a search's request or end"
      :requested_twice(id) => "{id} has already been requested"
      :ended_twice(id) => "{id} has already ended"
      :not_requested(id) => "{id} hasn't been requested"
      :unknown_place(place) => "{place} isn't in the manifest"
      :mismatch(place, depot, minutes) => "in the manifest, {place} takes {minutes} min at {depot}"
    }

    "line {@number}: {why}"
  }
}

pub fn parse(lines: [u8], lost: Manifest) -> List<Entry> {
  var places = Map<Str, PlaceId>()
  for id: PlaceId, place in lost.places { places[place.name] = id }

  var entries = List<Entry>(), rows = Map<Text, Size>(), ended = Set<Size>(), number = 0
  for text in lines.split('\n') {
    number += 1
    if text.trim().is_empty() { continue }
    match decode(text) else fail BadLine { number, flaw: :wrong_form } {
      :request(id, depot, name, minutes) => {
        if rows.has(id) { fail BadLine { number, flaw: :requested_twice(id) } }
        place = places.get(name) else fail BadLine { number, flaw: :unknown_place(name) }
        its_depot = lost.depots[lost.places[place].depot].name
        its_minutes = lost.places[place].search_minutes
        if depot != its_depot or minutes != its_minutes {
          fail BadLine { number, flaw: :mismatch(name, its_depot, its_minutes) }
        }

        rows[id] = rows.size
        entries.push(:request(id, place))
      }
      :end(id, end) => {
        row = rows.get(id) else fail BadLine { number, flaw: :not_requested(id) }
        if not ended.add(row) { fail BadLine { number, flaw: :ended_twice(id) } }
        entries.push(:end(row, end))
      }
    }
  }

  entries
}
