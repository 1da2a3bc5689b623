// Scores each place by how many of the missing parcels it's expected to hold.
//
// A place is suspected in proportion to the losses that it could explain. Each missing parcel is
// then shared out among the places that held it, in proportion to their suspicion.
import ./manifest { Manifest, ParcelId, PlaceId }

// A place where parcels were found is as suspect as if it had held this many more missing ones. It
// counts once, since parcels that went astray together are one mishap.
const find_weight = 8.0

// The chance that a finished search overlooks a parcel that is there.
const miss_chance = 0.25

// The suspicion of everywhere else, since a parcel may be in none of the places that held it.
const elsewhere = 1.0

// All that the depots' answers have taught. Scores depend on this and the manifest alone.
pub data Evidence {
  found_at: Map<ParcelId, PlaceId> = Map(),
  times_searched: Map<PlaceId, Int> = Map(),
}

pub fn Evidence.is_missing(self, parcel: ParcelId) -> Bool { not @found_at.has(parcel) }

// Returns those of the parcels that were first found at some other place, each once and in order.
pub fn Evidence.found_elsewhere(self, place: PlaceId, parcels: [ParcelId]) -> List<ParcelId> {
  claim every parcel: ParcelId {
    result.has(parcel)
      == (parcels.has(parcel) and @found_at.get(parcel) is some(first) and first != place)
  }

  Set.of(parcels).keys().filter(parcel => @found_at.get(parcel) is some(first) and first != place)
}

// Records a finished search, and returns those of its finds that were still missing.
pub fn Evidence.add_search(edit self, place: PlaceId, found: [ParcelId]) -> List<ParcelId> {
  claim every parcel: ParcelId {
    result.has(parcel) == (found.has(parcel) and not (old @found_at).has(parcel))
  }

  @times_searched.increment(place)
  var new_finds = List<ParcelId>()
  for done, parcel in found {
    invariant every each: ParcelId {
      was_found = (old @found_at).has(each)
      @found_at.has(each) == (was_found or found[..done].has(each))
        and new_finds.has(each) == (found[..done].has(each) and not was_found)
    }

    if @is_missing(parcel) {
      @found_at[parcel] = place
      new_finds.push(parcel)
    }
  }

  new_finds
}

pub fn score_places(lost: Manifest, evidence: Evidence) -> SideTable<PlaceId, F64> {
  suspicion = suspicions(lost, evidence)
  var scores = SideTable<PlaceId, F64>.filled(lost.places, 0.0)
  for id: ParcelId, parcel in lost.parcels {
    if not evidence.is_missing(id) { continue }
    total = elsewhere + parcel.held_by.sum(place => suspicion[place])
    for place in parcel.held_by { scores[place] += suspicion[place] / total }
  }

  scores
}

// Scores that should be equal can differ in their last few bits, by the order of their sums. So
// whatever is worked out from them is compared by this, which rounds to about ten digits.
pub fn comparable(value: F64) -> F64 {
  noise: u64 = (1 << 20) - 1
  F64.from_bits((value.bits() +% (noise / 2)) & ~noise)
}

fn suspicions(lost: Manifest, evidence: Evidence) -> SideTable<PlaceId, F64> {
  var suspicion = SideTable<PlaceId, F64>.filled(lost.places, 0.0)
  for id: ParcelId, parcel in lost.parcels {
    if not evidence.is_missing(id) { continue }
    for place in parcel.held_by { suspicion[place] += 1.0 }
  }

  for place in Set.of(evidence.found_at.values()) { suspicion[place] += find_weight }
  for place, times in evidence.times_searched { suspicion[place] *= miss_chance.pow(F64(times)) }

  suspicion
}
