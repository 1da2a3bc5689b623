// Manifests that several modules' tests share.
import json
import ./manifest { Manifest, Parcel, ParcelId, Place, PlaceId }

// A, B and C shared a cage. A and B also shared a bag, and C rode on a truck with D.
pub const small_json = """
  \{
    "depots": [
      \{"name": "Leeds", "offered_minutes": 20},
      \{"name": "York", "offered_minutes": 30, "crews": 2}
    ],
    "places": [
      \{"name": "cage-1", "kind": "cage", "depot": "Leeds"},
      \{"name": "bag-1", "kind": "bag", "depot": "York"},
      \{"name": "truck-1", "kind": "truck", "depot": "York"},
      \{"name": "bag-2", "kind": "bag", "depot": "Leeds", "search_minutes": 8}
    ],
    "parcels": [
      \{"name": "A", "held_by": ["cage-1", "bag-1"]},
      \{"name": "B", "held_by": ["cage-1", "bag-1"]},
      \{"name": "C", "held_by": ["cage-1", "truck-1"]},
      \{"name": "D", "held_by": ["truck-1", "bag-2"]}
    ]
  }
  """

pub fn small() -> Manifest { manifest.parse(small_json) }

pub fn place(name: Str) -> PlaceId {
  lost = small()
  row = lost.places.find_where(each => each.name == name) else panic("no such place")
  PlaceId.at(lost.places, row)
}

pub fn parcel(name: Str) -> ParcelId {
  lost = small()
  row = lost.parcels.find_where(each => each.name == name) else panic("no such parcel")
  ParcelId.at(lost.parcels, row)
}

// One depot, whose places share no parcel. Each is given as its minutes and its number of parcels.
pub fn one_depot_json(offer: Int, crews: Int, sizes: [(Int, Int)]) -> Text {
  var places = List<Text>(), parcels = List<Text>()
  for row, (minutes, count) in sizes {
    rest = "\"kind\":\"bag\",\"depot\":\"York\",\"search_minutes\":{minutes}"
    places.push("\{\"name\":\"place{row}\",{rest}}")
    for _ in 0..count {
      parcels.push("\{\"name\":\"parcel{parcels.size}\",\"held_by\":[\"place{row}\"]}")
    }
  }

  json.object()
    .raw_list("depots", ["\{\"name\":\"York\",\"offered_minutes\":{offer},\"crews\":{crews}}"])
    .raw_list("places", places)
    .raw_list("parcels", parcels)
    .finish()
}

// Each place is given as its depot, its name, its minutes and the parcels that it held, as in
// "Leeds bag-1 5 A B". The name begins with its kind. Every depot has the same offer and crews,
// and the parcels are listed by name.
pub fn manifest_json(offer: Int, lines: [Str], crews: Int = 1) -> Text {
  var depots = List<Text>(), places = List<Text>(), held_by = Map<Text, List<Text>>()
  for line in lines {
    words = line.words().list()
    [depot, name, minutes, ..] = words else panic("a word is missing")
    depots.push_unique("\{\"name\":\"{depot}\",\"offered_minutes\":{offer},\"crews\":{crews}}")
    rest = "\"kind\":\"{name.cut('-').0}\",\"depot\":\"{depot}\",\"search_minutes\":{minutes}"
    places.push("\{\"name\":\"{name}\",{rest}}")
    for held in words[3..] { held_by.get_or_insert(held, []).push(name) }
  }

  parcels = held_by.entry_list().sorted_by(each => each.key).map(each => {
    "\{\"name\":\"{each.key}\",\"held_by\":{json.encode(each.value)}}"
  })

  json.object()
    .raw_list("depots", depots)
    .raw_list("places", places)
    .raw_list("parcels", parcels)
    .finish()
}

// ## Generated manifests

// There are few depots and places, so that parcels often share them.
pub type DepotRow = Int where 0 <= it < 2
pub type PlaceRow = Int where 0 <= it < 5
pub type ParcelRow = Int where 0 <= it < 6

type Offer = Int where 0 <= it <= 40
type Crews = Int where 1 <= it <= 3
type SearchMinutes = Int where 1 <= it <= 15

pub data Sketch {
  depots: [(Offer, Crews); 2],
  places: [(DepotRow, SearchMinutes); 5],
  parcels: [List<PlaceRow>; 6],
}

pub fn Sketch.json(self) -> Text {
  var depots = List<Text>(), places = List<Text>(), parcels = List<Text>()
  for row, (offer, crews) in @depots {
    depots.push("\{\"name\":\"depot{row}\",\"offered_minutes\":{offer},\"crews\":{crews}}")
  }

  for row, (depot, minutes) in @places {
    rest = "\"kind\":\"bag\",\"depot\":\"depot{depot}\",\"search_minutes\":{minutes}"
    places.push("\{\"name\":\"place{row}\",{rest}}")
  }

  for row, held_by in @parcels {
    names = held_by.map(each => "\"place{each}\"").join(",")
    parcels.push("\{\"name\":\"parcel{row}\",\"held_by\":[{names}]}")
  }

  json.object()
    .raw_list("depots", depots)
    .raw_list("places", places)
    .raw_list("parcels", parcels)
    .finish()
}

pub fn Sketch.manifest(self) -> Manifest { manifest.parse(@json()) }

// Follows the places with an equal twin of each, whose parcels are listed in the opposite order.
pub fn Sketch.manifest_with_twins(self) -> Manifest {
  originals = @manifest()
  var lost = copy originals
  for each in originals.places { lost.places.push(Place { ..each, name: "{each.name}-twin" }) }
  for each in reverse originals.parcels {
    held_by = each.held_by.map(id => PlaceId.at(lost.places, Int(id) + originals.places.size))
    lost.parcels.push(Parcel { name: "{each.name}-twin", held_by })
  }

  lost
}

pub fn has_originals_first(places: [Text]) -> Bool {
  places.all(name => {
    original = name.strip_suffix("-twin") else return true
    places.find(original) is some(first) and places.find(name) is some(second) and first < second
  })
}
