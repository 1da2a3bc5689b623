// The report at the end of a hunt.
import unicode { Align }
import ./hunt { Findings, Hunt, Status }
import ./manifest { DepotId, Manifest, ParcelId, PlaceId }
import ./scores

type Row = List<Text>

pub fn render(hunt: Hunt, max_leads: Size) -> Text {
  total = hunt.lost.parcels.size.with_noun("parcel", "parcels")
  sections: List<Text> = [
    "Found {hunt.evidence.found_at.size.with_commas()} of {total}.\n",
    section("Parcels found", ["parcel", "place", "depot"], [], finds(hunt)),
    section(
      "Places checked",
      ["place", "depot", "minutes", "result"],
      [:left, :left, :right],
      searches(hunt, status => status is :searched(_)),
    ),
    section(
      "Searches that weren't finished",
      ["place", "depot", "minutes", "reason"],
      [:left, :left, :right],
      searches(hunt, status => status is not :searched(_)),
    ),
    section(
      "Best remaining leads",
      ["place", "depot", "score", "last search", "could hold"],
      [:left, :left, :right],
      leads(hunt, max_leads),
    ),
    section("Still missing", ["parcel", "held by"], [], still_missing(hunt)),
    section(
      "Depot minutes",
      ["depot", "offered", "requested", "left"],
      [:left, :right, :right, :right],
      depot_minutes(hunt),
    ),
  ]
  sections.join("\n")
}

pub fn describe(status: Status, lost: Manifest) -> Text {
  claim if result == "found nothing" { status is :searched(findings) and findings.was_empty }

  match status {
    :searched(findings) => describe_findings(findings, lost)
    :declined => "declined"
    :stopping | :called_off => "no longer needed"
    :withdrawing(some(http_status)) | :rejected(http_status) => "rejected ({http_status})"
    :unsent => "not sent"
    :requested | :running | :overdue | :withdrawing(none) | :canceled | :unconfirmed => "no answer"
  }
}

fn describe_findings(findings: Findings, lost: Manifest) -> Text {
  new = lost.parcel_names(findings.new_finds).join(", ")
  also = lost.parcel_names(findings.also_reported).join(", ")
  match (findings.new_finds.is_empty(), findings.also_reported.is_empty()) {
    (true, true) => if findings.was_empty { "found nothing" } else { "found nothing new" }
    (true, false) => "also reported {also}"
    (false, false) => "found {new}; also reported {also}"
    // A parcel's name mustn't make a find read as an empty search.
    (false, true) => if new.trim() == "nothing" { "found \"{new}\"" } else { "found {new}" }
  }
}

fn section(title: Str, headings: Row, alignments: [Align], rows: List<Row>) -> Text {
  if rows.is_empty() { return "{title}: none\n" }
  lines = unicode.format_table([headings] + rows, alignments).lines().map(line => "  {line}\n")
  "{title}\n{lines.join("")}"
}

fn place_and_depot(lost: Manifest, id: PlaceId) -> Row {
  place = lost.places[id]
  [place.name, lost.depots[place.depot].name]
}

fn finds(hunt: Hunt) -> List<Row> {
  var rows = List<Row>()
  for id: ParcelId, parcel in hunt.lost.parcels {
    place = hunt.evidence.found_at.get(id) else continue
    rows.push([parcel.name] + place_and_depot(hunt.lost, place))
  }

  rows
}

fn searches(hunt: Hunt, is_wanted: fn(Status) -> Bool) -> List<Row> {
  hunt.searches.filter(search => is_wanted(search.status)).map(search => {
    place_and_depot(hunt.lost, search.place)
      + ["{search.minutes_charged()}", describe(search.status, hunt.lost)]
  })
}

fn leads(hunt: Hunt, max_leads: Size) -> List<Row> {
  var ranked = List<(PlaceId, F64)>()
  score = scores.score_places(hunt.lost, hunt.evidence)
  for id: PlaceId, _ in hunt.lost.places {
    if score[id] > 0.0 { ranked.push((id, score[id])) }
  }

  ranked.sort_by(((_, value)) => -scores.comparable(value))
  ranked.first_items(max_leads).map(((id, value)) => {
    latest = hunt.searches.last_where(search => search.place == id)
    place_and_depot(hunt.lost, id) + [
      value.to_fixed(2),
      if latest is some(search) { describe(search.status, hunt.lost) } else { "never requested" },
      hunt.lost.parcel_names(hunt.sought_at(id)).join(", "),
    ]
  })
}

fn still_missing(hunt: Hunt) -> List<Row> {
  var rows = List<Row>()
  for id: ParcelId, parcel in hunt.lost.parcels {
    if not hunt.evidence.is_missing(id) { continue }
    rows.push([parcel.name, parcel.held_by.map(place => hunt.lost.places[place].name).join(", ")])
  }

  rows
}

fn depot_minutes(hunt: Hunt) -> List<Row> {
  var rows = List<Row>()
  for id: DepotId, depot in hunt.lost.depots {
    left = hunt.minutes_left(id)
    rows.push([depot.name, "{depot.offered_minutes}", "{depot.offered_minutes - left}", "{left}"])
  }

  rows
}
