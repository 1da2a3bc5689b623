// The manifest says which parcels are lost, which places held them, and what each depot can spare.
import json { Json }

pub type DepotId = index of Manifest.depots
pub type PlaceId = index of Manifest.places
pub type ParcelId = index of Manifest.parcels

pub type Name = Text where not it.is_blank(), "can't be blank"
pub type Minutes = Int where it >= 0, "can't be negative"
pub type Positive = Int where it >= 1, "must be at least 1"

pub table Kind | usual_minutes: Positive {
  bag          | 5
  cage         | 10
  truck        | 20
}

pub data Depot {
  name: Name,
  offered_minutes: Minutes,
  crews: Positive = 1,  // how many searches it can run at once
}

pub data Place { name: Name, kind: Kind, depot: DepotId, search_minutes: Positive }

// `held_by` names each place at most once.
pub data Parcel { name: Name, held_by: List<PlaceId> }

pub data Manifest { depots: List<Depot>, places: List<Place>, parcels: List<Parcel> }

pub fn Manifest.parcel_names(self, ids: [ParcelId]) -> List<Text> {
  ids.map(id => @parcels[id].name)
}

// Each id is a parcel that's named, and each name that's in the manifest has an id.
pub spec fn Manifest.has_these_names(self, ids: [ParcelId], names: [Text]) -> Bool {
  only_named = every id in ids {
    @parcels.get(Int(id)) is some(parcel) and names.has(parcel.name)
  }

  only_named and every parcel in @parcels {
    if names.has(parcel.name) {
      any id in ids { @parcels.get(Int(id))?.name == parcel.name }
    }
  }
}

// Returns the parcels that have these names, and the names that no parcel has.
pub fn Manifest.identify(self, names: [Text]) -> (List<ParcelId>, List<Text>) {
  claim @has_these_names(result.0, names)
  claim result.0.size + result.1.size == names.size

  ids = @ids_by_name()
  var known = List<ParcelId>(), strangers = List<Text>()
  for name in names {
    if ids.get(name) is some(id) { known.push(id) } else { strangers.push(name) }
  }

  (known, strangers)
}

fn Manifest.ids_by_name(self) -> Map<Str, ParcelId> {
  claim every name, id in result { @parcels.get(Int(id))?.name == name }
  claim every parcel in @parcels { result.has(parcel.name) }

  var ids = Map<Str, ParcelId>()
  for id: ParcelId, parcel in @parcels { ids[parcel.name] = id }
  ids
}

pub type Problem =
  | listed_twice(list: Text, name: Text)
  | unknown_depot(place: Text, depot: Text)
  | unknown_place(parcel: Text, place: Text)

Problem is Shown {
  fn text(self) -> Text {
    match self {
      :listed_twice(list, name) => "{name} is listed twice in {list}"
      :unknown_depot(place, depot) => "{place} is at {depot}, which isn't in depots"
      :unknown_place(parcel, place) => "{parcel} was held by {place}, which isn't in places"
    }
  }
}

// The manifest as it's written, where entries refer to each other by name.
data Written { depots: List<Depot>, places: List<WrittenPlace>, parcels: List<WrittenParcel> }
data WrittenPlace { name: Name, kind: Kind, depot: Text, search_minutes: Positive? }
data WrittenParcel { name: Name, held_by: List<Text> }

Written is Json

pub fn parse(text: Str) -> Manifest {
  written = json.decode_strict<Written>(text)
  depot_rows = rows_by_name("depots", written.depots.map(depot => depot.name))
  place_rows = rows_by_name("places", written.places.map(place => place.name))
  _ = rows_by_name("parcels", written.parcels.map(parcel => parcel.name))

  var manifest = Manifest { depots: written.depots, places: [], parcels: [] }
  for place in written.places {
    row = depot_rows.get(place.depot) else fail Problem.unknown_depot(place.name, place.depot)
    manifest.places.push(Place {
      name: place.name,
      kind: place.kind,
      depot: DepotId.at(manifest.depots, row),
      search_minutes: place.search_minutes else place.kind.usual_minutes,
    })
  }

  for parcel in written.parcels {
    var held_by = List<PlaceId>()
    for name in parcel.held_by {
      row = place_rows.get(name) else fail Problem.unknown_place(parcel.name, name)
      held_by.push_unique(PlaceId.at(manifest.places, row))
    }

    manifest.parcels.push(Parcel { name: parcel.name, held_by })
  }

  manifest
}

fn rows_by_name(list: Str, names: [Name]) -> Map<Text, Int> {
  var rows = Map<Text, Int>()
  for row, name in names {
    if rows.has(name) { fail Problem.listed_twice(list, name) }
    rows[name] = row
  }

  rows
}
