// The scores as README.md describes them, worked out slowly and by name. It shares no code with
// scores.stet, so that it can check it.
import ./manifest { Manifest, Parcel }

pub data Facts {
  lost: Manifest,
  found_at: Map<Text, Text>,
  searched: List<Text>,  // the place of each finished search
}

fn Facts.places_of(self, parcel: Parcel) -> List<Text> {
  parcel.held_by.map(id => @lost.places[id].name)
}

// Returns the missing parcels that the place held.
pub fn Facts.could_hold(self, place: Text) -> List<Parcel> {
  @lost.parcels.filter(parcel => not @found_at.has(parcel.name) and @places_of(parcel).has(place))
}

fn Facts.suspicion(self, place: Text) -> F64 {
  var suspicion = F64(@could_hold(place).size)
  if @found_at.values().has(place) { suspicion += 8.0 }
  for each in @searched {
    if each == place { suspicion /= 4.0 }
  }

  suspicion
}

pub fn Facts.score(self, place: Text) -> F64 {
  @could_hold(place).sum(parcel => {
    @suspicion(place) / (1.0 + @places_of(parcel).sum(each => @suspicion(each)))
  })
}
