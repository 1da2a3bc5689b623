import ./planner
import ./report
import ./samples { manifest_json }

fn bags(offer: Int, lines: [Str]) -> Manifest { manifest.parse(manifest_json(offer, lines)) }

fn two_bags(offer: Int) -> Manifest { bags(offer, ["Leeds bag-1 5 A", "Leeds bag-2 5 A B"]) }

fn request(lost: Manifest, row: Size) -> Entry {
  :request("s{row}", manifest.PlaceId.at(lost.places, row))
}

fn History.words(self) -> List<Text> {
  @hunt.searches.map(search => report.describe(search.status, @hunt.lost))
}

fn History.next_place(self) -> Text? {
  planner.next_place(@hunt, 1h, poll: 0s).map(id => @hunt.lost.places[id].name)
}

test "the first end line to name a parcel found it, whichever was requested first" {
  lost = two_bags(10)
  ends: List<Entry> = [:end(1, :done(["Z", "A"])), :end(0, :done(["A", "B"]))]
  history = replay([request(lost, 0), request(lost, 1)] + ends, lost)
  expect history.words() == ["found B; also reported A", "found A"] and history.open.is_empty()
}

test "a declined or canceled search was unneeded only if it was so by its end line" {
  lost = two_bags(10)
  (end, words) = each((End.declined, "declined"), (:canceled, "no answer"))
  requests = [request(lost, 0), request(lost, 1)].map(entry => entry)
  find: Entry = :end(1, :done(["A"]))
  expect replay(requests + [:end(0, end), find], lost).words()[0] == words
  expect replay(requests + [find, :end(0, end)], lost).words()[0] == "no longer needed"
  expect replay(requests + [find, :end(0, :rejected(422, true))], lost).words()[0]
    == "rejected (422)"
}

test "a search for a parcel that has left the manifest was never needed" {
  lost = bags(10, ["Leeds bag-1 5", "Leeds bag-2 5 B"])
  ends: List<Entry> = each([], [:end(0, :declined)], [:end(0, :canceled)])
  expect replay([request(lost, 0)] + ends, lost).words() == ["no longer needed"]
}

test "a search with no end line is open, and holds its crew" {
  lost = two_bags(30)
  history = replay([request(lost, 1)], lost)
  expect history.open.map(((id, public_id)) => (Int(id), "{public_id}")) == [(0, "s1")]
  expect history.words() == ["no answer"] and history.next_place() is none
}

test "every request is charged, unless its end line says otherwise" {
  end = each(End.done([]), :declined, :canceled, :rejected(403, true))
  entries: List<Entry> = [request(two_bags(0), 0), :end(0, end), request(two_bags(0), 1)]
  expect replay(entries, two_bags(10)).hunt.searches.size == 2
  expect replay(entries, two_bags(9)) fails Overspent { depot: "Leeds" }
}

test "minutes that came back need no room in the offer, even before their end line" {
  lost = two_bags(5)
  (first, second) = (request(lost, 0), request(lost, 1))
  (back, words) = each((End.rejected(422, false), "rejected (422)"), (:unsent, "not sent"))
  entries: List<Entry> = each(
    [first, :end(0, back), second],
    [first, second, :end(0, back)],
    [second, first, :end(1, back)],
  )
  history = replay(entries, lost)
  expect history.words().sorted() == ["no answer", words] and history.open.size == 1
  expect history.hunt.minutes_left(lost.places[0].depot) == 0
  expect replay(entries, two_bags(4)) fails Overspent { depot: "Leeds" }
}

test "a place gets one more try in a new run, unless its search was finished" {
  lost = bags(30, ["Leeds bag-1 5 A"])
  end = each(
    End.declined,
    :canceled,
    :rejected(403, true),
    :rejected(403, false),
    :unsent,
    :done([]),
  )
  var history = replay([request(lost, 0), :end(0, end)], lost)
  expect history.next_place() == if end is :done(_) { none } else { "bag-1" }

  again = history.hunt.request(history.hunt.searches[0].place) else panic("it fits")
  history.hunt.settle(again, each(:declined, :canceled))
  expect history.next_place() is none
}
