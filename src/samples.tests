// Manifests that several modules' tests share.
import json
import ./hunt { Outcome }
import ./manifest { Manifest, Parcel, ParcelId, Place, PlaceId }

// A, B and C shared a cage. A and B also shared a bag, and C rode on a truck with D.
pub const small_json = """
  \{
    "depots": [
      \{"name": "Leeds", "offered_minutes": 20},
      \{"name": "York", "offered_minutes": 30, "crews": 2}
    ],
    "places": [
      \{"name": "cage-1", "kind": "cage", "depot": "Leeds"},
      \{"name": "bag-1", "kind": "bag", "depot": "York"},
      \{"name": "truck-1", "kind": "truck", "depot": "York"},
      \{"name": "bag-2", "kind": "bag", "depot": "Leeds", "search_minutes": 8}
    ],
    "parcels": [
      \{"name": "A", "held_by": ["cage-1", "bag-1"]},
      \{"name": "B", "held_by": ["cage-1", "bag-1"]},
      \{"name": "C", "held_by": ["cage-1", "truck-1"]},
      \{"name": "D", "held_by": ["truck-1", "bag-2"]}
    ]
  }
  """

pub fn small() -> Manifest { manifest.parse(small_json) }

pub fn place(name: Str) -> PlaceId {
  lost = small()
  row = lost.places.find_where(each => each.name == name) else panic("no such place")
  PlaceId.at(lost.places, row)
}

pub fn parcel(name: Str) -> ParcelId {
  lost = small()
  row = lost.parcels.find_where(each => each.name == name) else panic("no such parcel")
  ParcelId.at(lost.parcels, row)
}

// A finished search that names these of the small manifest's parcels.
pub fn finding(names: List<Text>) -> Outcome { :searched(names, names.map(name => parcel(name))) }

// ## Manifests that a test describes

// A manifest as it's written. These aren't manifest.stet's types, so they can check its format.
pub data Draft {
  depots: List<DraftDepot> = [],
  places: List<DraftPlace> = [],
  parcels: List<DraftParcel> = [],
}

pub data DraftDepot { name: Text, offered_minutes: Int, crews: Int }
pub data DraftPlace { name: Text, kind: Text, depot: Text, search_minutes: Int }
pub data DraftParcel { name: Text, held_by: List<Text> }

Draft is json.Json

pub fn Draft.json(self) -> Text { json.encode(self) }

fn Draft.add_depot(edit self, name: Str, offer: Int, crews: Int) {
  @depots.push_unique(DraftDepot { name, offered_minutes: offer, crews })
}

fn Draft.add_place(edit self, name: Str, kind: Str, depot: Str, minutes: Int) {
  @places.push(DraftPlace { name, kind, depot, search_minutes: minutes })
}

pub fn Draft.add_parcel(edit self, name: Str, take held_by: List<Text>) {
  @parcels.push(DraftParcel { name, held_by })
}

// Changes one depot's offer.
pub fn Draft.offering(take self, depot: Str, minutes: Int) -> Draft {
  row = @depots.find_where(each => each.name == depot) else panic("no such depot")
  @depots[row].offered_minutes = minutes
  self
}

// Each place is given as its depot, its name, its minutes and the parcels that it held, as in
// "Leeds bag-1 5 A B". The name begins with its kind. Every depot has the same offer and crews,
// and the parcels are listed by name.
pub fn draft(offer: Int, places: [Str], crews: Int = 1) -> Draft {
  var lost = Draft {}, held_by = Map<Text, List<Text>>()
  for line in places {
    words = line.words().list()
    [depot, name, minutes, ..] = words else panic("a word is missing")
    lost.add_depot(depot, offer, crews)
    lost.add_place(name, name.cut('-').0, depot, minutes.to_int() else panic("it's a number"))
    for held in words[3..] { held_by.get_or_insert(held, []).push(name) }
  }

  for held in held_by.entry_list().sorted_by(each => each.key) {
    lost.add_parcel(held.key, held.value)
  }

  lost
}

pub fn manifest_json(offer: Int, places: [Str], crews: Int = 1) -> Text {
  draft(offer, places, crews).json()
}

// One depot, whose places share no parcel. Each is given as its minutes and its number of parcels.
pub fn one_depot_json(offer: Int, crews: Int, sizes: [(Int, Int)]) -> Text {
  var lost = Draft {}
  lost.add_depot("York", offer, crews)
  for row, (minutes, count) in sizes {
    lost.add_place("place{row}", "bag", "York", minutes)
    for _ in 0..count { lost.add_parcel("parcel{lost.parcels.size}", ["place{row}"]) }
  }

  lost.json()
}

pub fn two_bags_and_a_truck() -> Text {
  places: List<Str> = ["Leeds bag-1 5 A B", "Leeds bag-2 5 C", "York truck-1 20 A B C"]
  draft(offer: 30, places).offering("York", 20).json()
}

pub fn bag_and_truck(offer: Int) -> Text {
  manifest_json(offer, ["Leeds bag-1 5 A", "Leeds truck-1 20 A B"])
}

pub fn leeds_and_york(leeds_offer: Int, york_offer: Int) -> Text {
  places: List<Str> = ["Leeds bag-1 5 A", "Leeds bag-2 5 B", "York truck-1 20 A B"]
  draft(leeds_offer, places).offering("York", york_offer).json()
}

// ## Generated manifests

// There are few depots and places, so that parcels often share them.
pub type DepotRow = Int where 0 <= it < 2
pub type PlaceRow = Int where 0 <= it < 5
pub type ParcelRow = Int where 0 <= it < 6

type Offer = Int where 0 <= it <= 40
type Crews = Int where 1 <= it <= 3
type SearchMinutes = Int where 1 <= it <= 15

pub data Sketch {
  depots: [(Offer, Crews); 2],
  places: [(DepotRow, SearchMinutes); 5],
  parcels: [List<PlaceRow>; 6],
}

pub fn Sketch.json(self) -> Text {
  var lost = Draft {}
  for row, (offer, crews) in @depots { lost.add_depot("depot{row}", offer, crews) }
  for row, (depot, minutes) in @places {
    lost.add_place("place{row}", "bag", "depot{depot}", minutes)
  }

  for row, held_by in @parcels {
    lost.add_parcel("parcel{row}", held_by.map(each => "place{each}"))
  }

  lost.json()
}

pub fn Sketch.manifest(self) -> Manifest { manifest.parse(@json()) }

// Follows the places with an equal twin of each, whose parcels are listed in the opposite order.
pub fn Sketch.manifest_with_twins(self) -> Manifest {
  originals = @manifest()
  var lost = copy originals
  for each in originals.places { lost.places.push(Place { ..each, name: "{each.name}-twin" }) }
  for each in reverse originals.parcels {
    held_by = each.held_by.map(id => PlaceId.at(lost.places, Int(id) + originals.places.size))
    lost.parcels.push(Parcel { name: "{each.name}-twin", held_by })
  }

  lost
}

pub fn has_originals_first(places: [Text]) -> Bool {
  places.all(name => {
    original = name.strip_suffix("-twin") else return true
    places.find(original) is some(first) and places.find(name) is some(second) and first < second
  })
}
