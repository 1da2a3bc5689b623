// The state of a hunt: the searches that were requested, and what their answers have taught.
import ./manifest { DepotId, Manifest, ParcelId, PlaceId, Positive }
import ./scores { Evidence }

pub type SearchId = index of Hunt.searches

pub type Status =
  | requested  // not acknowledged yet, so it can't become overdue
  | running
  | overdue  // no longer holds up a crew, but its answer would still count
  | searched(Findings)
  | declined
  | stopping  // called off, but its crew is busy until the cancellation has gone through
  | called_off  // no missing parcel needed it any more
  | withdrawing(rejection: u16?)  // its request failed, and its crew is busy until it's canceled
  | rejected(http_status: u16)
  | unsent       // no try of its request was sent
  | canceled     // it got no answer, and its cancellation was confirmed
  | unconfirmed  // it got no answer, and its depot may still be searching

// What a finished search's answer named. Each list has a parcel once, in the answer's order.
pub data Findings {
  new_finds: List<ParcelId>,
  also_reported: List<ParcelId>,  // these were first found at another place
  was_empty: Bool,                // it named no parcel at all, not even a stranger
}

pub fn Status.is_open(self) -> Bool { self is :requested | :running | :overdue }

pub fn Status.holds_crew(self) -> Bool {
  self is :requested | :running | :stopping | :withdrawing(_)
}

pub fn Status.is_called_off(self) -> Bool { self is :stopping | :called_off }

// A search's minutes can come back only if it ended in one of these ways.
pub fn Status.may_give_back(self) -> Bool { self is :rejected(_) | :unsent }

// What becomes of a search that no missing parcel needs.
table when_unneeded(status: Status) -> Status {
  :requested or :running => :stopping
  :overdue               => :called_off
  else                   => status
}

// What becomes of a search that ends as declined, canceled or unconfirmed.
fn when_unfinished(status: Status, ending: Status) -> Status {
  match status {
    :stopping => :called_off
    :withdrawing(some(http_status)) if ending is not :declined => :rejected(http_status)
    :requested | :running | :overdue | :withdrawing(_) => ending
    else => status
  }
}

pub data Search {
  place: PlaceId,
  depot: DepotId,
  minutes: Positive,
  status: Status,
  is_charged: Bool = true,  // false once its minutes have gone back to its depot
}

pub fn Search.minutes_charged(self) -> Int {
  if @is_charged { @minutes } else { 0 }
}

// How a search ended, from which both its status and its end line follow. `names` is the depot's
// whole list, and `found` has those of them that are in the manifest.
pub type Outcome =
  | searched(names: List<Text>, found: List<ParcelId>)
  | declined
  | canceled
  | unconfirmed
  | unsent

pub type Hunt {
  pub readonly lost: Manifest,
  pub readonly evidence: Evidence,
  pub readonly searches: List<Search>,
  pub readonly refusing: Set<DepotId>,  // the depots that won't take our requests
  pub readonly carried_over: Size = 0,  // how many of the searches were requested by earlier runs
}
  // No depot is charged more than it offered.
  claim every row, depot in @lost.depots {
    @searches.sum(search => {
      if Int(search.depot) == row and search.is_charged { search.minutes } else { 0 }
    }) <= depot.offered_minutes
  }

  // Only a rejected or unsent search ever gives its minutes back.
  claim every search in @searches { search.is_charged or search.status is :rejected(_) | :unsent }

  // Each search is charged to its place's own depot, at that place's minutes.
  claim every search in @searches {
    @lost.places.get(Int(search.place)) is some(place)
      and search.depot == place.depot
      and search.minutes == place.search_minutes
  }

  // The offers never change, and a search's record is never dropped or changed, but for its status
  // and its charge.
  claim every method {
    @lost == old @lost
      and @searches.size >= old @searches.size
      and every row, was in old @searches {
        now = @searches[row]
        now == Search { ..was, status: now.status, is_charged: now.is_charged }
      }
  }

  // A charge is dropped only by giving it back.
  claim every method except [give_back] {
    every row, was in old @searches { @searches.get(row)?.is_charged == was.is_charged }
  }

  // Once a depot has refused us, it never gets a new search.
  claim every method {
    every depot in old @refusing {
      @refusing.has(depot)
        and every row in (old @searches.size)..@searches.size { @searches[row].depot != depot }
    }
  }

  // Only a rejection makes a depot count as refusing.
  claim every method except [reject] { identical(@refusing, old @refusing) }

  // No search that a missing parcel needs is ever called off.
  claim every search in @searches {
    if search.status is :stopping | :called_off { not is_needed(search.place, @lost, @evidence) }
  }

  // A place is marked down once for each finished search of it, and for nothing else.
  claim every place: PlaceId {
    (@evidence.times_searched.get(place) else 0)
      == @searches.count(search => search.place == place and search.status is :searched(_))
  }

  // Only a new run makes searches count as an earlier one's.
  claim every method except [carry_on] { @carried_over == old @carried_over }

  // Only the end of a search can change what the scores are worked out from.
  claim every method except [settle] { identical(@evidence, old @evidence) }

pub fn Hunt.new(take lost: Manifest) -> Hunt {
  claim result.lost == old lost and result.searches.is_empty() and result.refusing.is_empty()
  claim result.evidence.found_at.is_empty() and result.evidence.times_searched.is_empty()

  Hunt { lost, evidence: Evidence {}, searches: [], refusing: Set() }
}

// Keeps the first searches, whose request lines are on disk. The others never began.
pub fn without_unsaved(take hunt: Hunt, saved: Size) -> Hunt {
  require saved <= hunt.searches.size
  require hunt.searches[saved..].all(search => search.status is :requested | :stopping)
  claim result.searches == (old hunt).searches[..saved]
  claim identical(result.evidence, (old hunt).evidence)

  Hunt { ..hunt, searches: copy hunt.searches[..saved] }
}

pub spec fn minutes_requested(searches: [Search], depot: DepotId) -> Int {
  searches.sum(search => if search.depot == depot and search.is_charged {
    search.minutes
  } else {
    0
  })
}

pub fn Hunt.minutes_left(self, depot: DepotId) -> Int {
  claim result == @lost.depots[depot].offered_minutes - minutes_requested(@searches, depot)

  requested =
    @searches.sum(search => if search.depot == depot { search.minutes_charged() } else { 0 })
  @lost.depots[depot].offered_minutes - requested
}

spec fn is_needed(place: PlaceId, lost: Manifest, evidence: Evidence) -> Bool {
  any id: ParcelId, parcel in lost.parcels {
    parcel.held_by.has(place) and not evidence.found_at.has(id)
  }
}

// Returns the missing parcels that the place held.
pub fn Hunt.sought_at(self, place: PlaceId) -> List<ParcelId> {
  claim result.is_empty() == not is_needed(place, @lost, @evidence)
  claim every id: ParcelId, parcel in @lost.parcels {
    result.has(id) == (parcel.held_by.has(place) and not @evidence.found_at.has(id))
  }

  var sought = List<ParcelId>()
  for id: ParcelId, parcel in @lost.parcels {
    if parcel.held_by.has(place) and @evidence.is_missing(id) { sought.push(id) }
  }

  sought
}

// Adds a search of the place, and charges its minutes. Returns none if the depot has too few left,
// or has refused us.
pub fn Hunt.request(edit self, place: PlaceId) -> SearchId? {
  claim if result is none { @searches == old @searches }

  spec wanted = (old @lost).places[place]
  claim (result is none)
    == (@refusing.has(wanted.depot)
      or minutes_requested(old @searches, wanted.depot) + wanted.search_minutes
        > @lost.depots[wanted.depot].offered_minutes)
  claim if result is some(id) {
    added = Search {
      place,
      depot: wanted.depot,
      minutes: wanted.search_minutes,
      status: :requested,
    }

    @searches == old @searches + [added] and Int(id) == old @searches.size
  }

  depot = @lost.places[place].depot
  minutes = @lost.places[place].search_minutes
  if @refusing.has(depot) or minutes > @minutes_left(depot) { return none }
  @searches.push(Search { place, depot, minutes, status: :requested })
  SearchId.at(@searches, @searches.size - 1)
}

pub fn Hunt.acknowledge(edit self, id: SearchId) {
  claim @searches.size == old @searches.size
  claim every row, was in old @searches {
    has_begun = row == Int(id) and was.status is :requested
    @searches[row].status == if has_begun { Status.running } else { was.status }
  }

  if @searches[id].status is :requested { @searches[id].status = :running }
}

// Gives up on a request that the service doesn't know of. The search still has to be settled, but
// no find can call it off now, so it reads `no answer` and not `no longer needed`.
pub fn Hunt.withdraw(edit self, id: SearchId) {
  claim @searches.size == old @searches.size
  claim every row, was in old @searches {
    is_given_up = row == Int(id) and was.status is :requested
    @searches[row].status == if is_given_up { Status.withdrawing(none) } else { was.status }
  }

  if @searches[id].status is :requested { @searches[id].status = :withdrawing(none) }
}

// Records that the request was rejected, even if the search has just been called off. It still has
// to be settled.
pub fn Hunt.reject(edit self, id: SearchId, http_status: u16) {
  claim every depot: DepotId {
    is_refusal = depot == @searches[id].depot and http_status is 401 | 403 | 404 | 405
    @refusing.has(depot) == (is_refusal or (old @refusing).has(depot))
  }

  claim @searches.size == old @searches.size
  claim every row, was in old @searches {
    is_given_up = row == Int(id) and was.status is :requested | :stopping
    @searches[row].status == if is_given_up { Status.withdrawing(http_status) } else { was.status }
  }

  if http_status is 401 | 403 | 404 | 405 { @refusing.add(@searches[id].depot) }
  if @searches[id].status is :requested | :stopping {
    @searches[id].status = :withdrawing(http_status)
  }
}

// Returns a rejected or unsent search's minutes to its depot.
pub fn Hunt.give_back(edit self, id: SearchId) {
  require @searches[id].status.may_give_back()

  // Its own depot gets just its own minutes, and only the first time.
  claim every depot: DepotId {
    was = (old self).searches[id]
    refund = if was.is_charged and was.depot == depot { was.minutes } else { 0 }
    minutes_requested(@searches, depot) == minutes_requested(old @searches, depot) - refund
  }

  claim @searches.size == old @searches.size
  claim every row, was in old @searches {
    @searches[row] == Search { ..was, is_charged: was.is_charged and row != Int(id) }
  }

  @searches[id].is_charged = false
}

// Adds an earlier run's rejected or unsent search, which doesn't stop its depot in this one.
// Returns false if it's charged, and the depot has too few minutes left.
pub fn Hunt.recall(edit self, place: PlaceId, take status: Status, is_charged: Bool) -> Bool {
  require @refusing.is_empty() and status.may_give_back()

  spec wanted = (old @lost).places[place]
  claim result
    == (not is_charged
      or minutes_requested(old @searches, wanted.depot) + wanted.search_minutes
        <= @lost.depots[wanted.depot].offered_minutes)

  depot = @lost.places[place].depot
  minutes = @lost.places[place].search_minutes
  if is_charged and minutes > @minutes_left(depot) { return false }
  @searches.push(Search { place, depot, minutes, status, is_charged })
  true
}

// Begins a new run, after the searches that have been recorded so far.
pub fn Hunt.carry_on(edit self) {
  claim @carried_over == @searches.size and @searches.size == old @searches.size
  claim every search in @searches {
    if search.status.is_open() { is_needed(search.place, @lost, @evidence) }
  }

  @carried_over = @searches.size
  @call_off_unneeded()
}

pub fn Hunt.mark_overdue(edit self, id: SearchId) {
  claim @searches.size == old @searches.size
  claim every row, was in old @searches {
    is_late = row == Int(id) and was.status is :running
    @searches[row].status == if is_late { Status.overdue } else { was.status }
  }

  if @searches[id].status is :running { @searches[id].status = :overdue }
}

// This checks `when_unfinished`, so neither may be written in terms of the other.
spec fn ended(was: Status, how: Status) -> Status {
  match was {
    :withdrawing(some(http_status)) if how is :canceled | :unconfirmed => :rejected(http_status)
    :requested | :running | :overdue | :withdrawing(_) => how
    :stopping => :called_off
    else => was
  }
}

// Records how a search ended. A depot may finish one just as it's called off, and that counts too.
pub fn Hunt.settle(edit self, id: SearchId, outcome: Outcome) {
  require @searches[id].status is not :searched(_) and @searches[id].is_charged

  // Only a finished search changes what the scores are worked out from.
  claim if outcome is not :searched(_, _) { identical(@evidence, old @evidence) }

  // The search is over, and its record says how. One that was called off isn't blamed on its depot.
  claim match outcome {
    :searched(names, found) => {
      @searches[id].status is :searched(findings)
        and findings.was_empty == names.is_empty()
        and every parcel: ParcelId {
          first = (old @evidence).found_at.get(parcel)
          findings.new_finds.has(parcel) == (found.has(parcel) and first is none)
            and findings.also_reported.has(parcel)
              == (found.has(parcel) and first is some(place) and place != @searches[id].place)
        }
    }
    :declined => @searches[id].status == ended((old self).searches[id].status, :declined)
    :canceled => @searches[id].status == ended((old self).searches[id].status, :canceled)
    :unconfirmed => @searches[id].status == ended((old self).searches[id].status, :unconfirmed)
    :unsent => @searches[id].status is :unsent
  }

  // A parcel stays where it was first found, and is newly found just if this answer lists it.
  claim if outcome is :searched(_, found) {
    every parcel in found { @evidence.found_at.has(parcel) }
  }

  claim every parcel, place in old @evidence.found_at { @evidence.found_at.get(parcel) == place }
  claim every parcel, place in @evidence.found_at {
    (old @evidence).found_at.has(parcel)
      or (outcome is :searched(_, found) and found.has(parcel) and place == @searches[id].place)
  }

  // Of the other open searches, an answer calls off exactly those that no missing parcel needs.
  claim @searches.size == old @searches.size
  claim every row, was in old @searches {
    if row != Int(id) {
      is_pointless = outcome is :searched(_, _) and not is_needed(was.place, @lost, @evidence)
      @searches[row].status == match was.status {
        :requested | :running if is_pointless => Status.stopping
        :overdue if is_pointless => Status.called_off
        else => was.status
      }
    }
  }

  match outcome {
    :searched(names, found) => {
      also_reported = @evidence.found_elsewhere(@searches[id].place, found)
      new_finds = @evidence.add_search(@searches[id].place, found)
      was_empty = names.is_empty()
      @searches[id].status = :searched(Findings { new_finds, also_reported, was_empty })
      @call_off_unneeded()
    }
    :declined => @searches[id].status = when_unfinished(@searches[id].status, :declined)
    :canceled => @searches[id].status = when_unfinished(@searches[id].status, :canceled)
    :unconfirmed => @searches[id].status = when_unfinished(@searches[id].status, :unconfirmed)
    :unsent => @searches[id].status = :unsent
  }
}

pub fn Hunt.call_off_unneeded(edit self) {
  claim @searches.size == old @searches.size
  claim every row, was in old @searches {
    unneeded = Search { ..was, status: when_unneeded(was.status) }
    @searches[row] == if is_needed(was.place, @lost, @evidence) { was } else { unneeded }
  }

  // Every open search may be settled at the deadline, so this reads the parcels only once.
  needed = needed_places(@lost, @evidence)
  for row in 0..@searches.size {
    if @searches[row].status.is_open() and not needed[@searches[row].place] {
      @searches[row].status = when_unneeded(@searches[row].status)
    }
  }
}

fn needed_places(lost: Manifest, evidence: Evidence) -> SideTable<PlaceId, Bool> {
  claim result.items.size == lost.places.size
  claim every place: PlaceId, _ in lost.places { result[place] == is_needed(place, lost, evidence) }

  var needed = SideTable<PlaceId, Bool>.filled(lost.places, false)
  for id: ParcelId, parcel in lost.parcels {
    if not evidence.is_missing(id) { continue }
    for place in parcel.held_by { needed[place] = true }
  }

  needed
}
