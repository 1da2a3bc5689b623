// Manifests that several modules' tests share.
import ./manifest { Manifest, ParcelId, PlaceId }

// A, B and C shared a cage. A and B also shared a bag, and C rode on a truck with D.
pub const small_json = """
  \{
    "depots": [
      \{"name": "Leeds", "offered_minutes": 20},
      \{"name": "York", "offered_minutes": 30, "crews": 2}
    ],
    "places": [
      \{"name": "cage-1", "kind": "cage", "depot": "Leeds"},
      \{"name": "bag-1", "kind": "bag", "depot": "York"},
      \{"name": "truck-1", "kind": "truck", "depot": "York"},
      \{"name": "bag-2", "kind": "bag", "depot": "Leeds", "search_minutes": 8}
    ],
    "parcels": [
      \{"name": "A", "held_by": ["cage-1", "bag-1"]},
      \{"name": "B", "held_by": ["cage-1", "bag-1"]},
      \{"name": "C", "held_by": ["cage-1", "truck-1"]},
      \{"name": "D", "held_by": ["truck-1", "bag-2"]}
    ]
  }
  """

pub fn small() -> Manifest { manifest.parse(small_json) }

pub fn place(name: Str) -> PlaceId {
  lost = small()
  row = lost.places.find_where(each => each.name == name) else panic("no such place")
  PlaceId.at(lost.places, row)
}

pub fn parcel(name: Str) -> ParcelId {
  lost = small()
  row = lost.parcels.find_where(each => each.name == name) else panic("no such parcel")
  ParcelId.at(lost.parcels, row)
}
