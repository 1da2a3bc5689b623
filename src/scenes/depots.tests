// A fake search service and its depots, which record all that they hear and say.
import json
import server/scenarios { FakeResponse, PeerRequest, Peers }
import ../samples { PlaceRow }
import ../service

pub data FakeSearch {
  order: service.Order,
  began: MonotonicTime,
  ends: MonotonicTime,
  canceled: MonotonicTime? = none,
  cancel_tries: Int = 0,
}

pub data Call { at: MonotonicTime, method: Text, status: Int, answer: service.Answer? }

// All that the service heard and said about one id, whether or not a depot ever began the search.
pub data FakeRequest { order: service.Order, arrived: MonotonicTime, calls: List<Call> = [] }

pub data Script { replies: List<FakeResponse>, begins_anyway: Bool }

pub shared type Depots {
  // How the searches go.
  pub hidden: Map<Text, Text> = Map(),         // where each parcel really is
  pub reports: Map<Text, List<Text>> = Map(),  // the places that always give this list, true or not
  pub takes: Map<Text, Duration> = Map(),      // the places that don't take the minutes requested
  pub declines: Set<Text> = Set(),
  pub declines_when_busy: Bool = false,  // each depot runs only one search at a time
  pub abandons: Set<Text> = Set(),       // the places whose searches are canceled unasked

  // How the service replies.
  pub scripts: Map<(Text, Text), Script> = Map(),  // by method and place
  pub hides_end_from_polls: Set<Text> = Set(),     // the places whose result only a DELETE brings
  pub fails_first_cancel: Bool = false,            // each search's first DELETE gets a 503
  pub cancels_tersely: Bool = false,               // a DELETE gets a 204, however the search stands
  pub rejects_repeats: Bool = false,               // a PUT gets a 422 if its search has begun

  // An outage.
  pub back_at: MonotonicTime? = none,   // every call gets a 503 until then
  pub out_from: MonotonicTime? = none,  // when that begins, if it's not at once
  pub works_while_out: Bool = false,    // a PUT that gets that 503 takes effect anyway

  // What has happened.
  pub calls: List<(Text, Text)> = [],  // the method and id of every call
  pub requests: Map<Text, FakeRequest> = Map(),
  pub searches: Map<Text, FakeSearch> = Map(),
  pub told_found: Map<Text, MonotonicTime> = Map(),  // when each find was first put in an answer
  pub told_done: Map<Text, Text> = Map(),            // the place of each search that got `done`
  pub told_rejected: Set<Text> = Set(),              // the ids whose request or poll was rejected
  pub canceled_early: Set<Text> = Set(),             // the ids whose DELETE overtook their PUT
}

// ## Responding

pub Depots is Peers {
  fn respond(edit self, request: PeerRequest) -> FakeResponse {
    now = Clock.monotonic()  // A simulation may move the date.
    [method, "searches", id] = request.route else panic("that isn't in the protocol")
    @calls.push((method, id))
    if method == "PUT" {
      order = json.decode<service.Order>(request.body) catch _ { panic("bad order") }
      expect @requests.get_or_insert(id, FakeRequest { order, arrived: now }).order == order
    }

    is_out = @back_at is some(back) and (@out_from else now) <= now < back
    if is_out and @works_while_out and method == "PUT" { @accept(id, now) }
    response = if is_out { FakeResponse { status: 503 } } else { @handle(method, id, now) }
    if method != "DELETE" and is_rejection(response.status) { @told_rejected.add(id) }
    if edit @requests.get(id) is some(heard) {
      answer = json.try_decode<service.Answer>(response.body)
      heard.calls.push(Call { at: now, method, status: response.status, answer })
    }

    response
  }
}

fn Depots.handle(edit self, method: Str, id: Str, now: MonotonicTime) -> FakeResponse {
  if @follow_script(method, id, now) is some(reply) { return reply }
  if @rejects_repeats and method == "PUT" and @searches.has(id) {
    return FakeResponse { status: 422 }
  }

  if @canceled_early.has(id) { return FakeResponse { body: `{"status":"canceled"}` } }
  if method == "PUT" { @accept(id, now) }

  edit search = @searches.get(id) else {
    if method == "DELETE" { @canceled_early.add(id) }
    return FakeResponse { status: 404 }
  }

  if method == "DELETE" {
    search.cancel_tries += 1
    if @fails_first_cancel and search.cancel_tries == 1 { return FakeResponse { status: 503 } }
    if search.canceled is none and now < search.ends { search.canceled = now }
    if @cancels_tersely { return FakeResponse { status: 204 } }
  }

  place = search.order.place
  is_stale = search.cancel_tries == 0 and @hides_end_from_polls.has(place)
  answer: service.Answer = if is_stale { :searching } else { @answer(search, now) }
  if answer is :done(finds) {
    @told_done[id] = place
    for parcel in finds.found { _ = @told_found.get_or_insert(parcel, now) }
  }

  FakeResponse { body: json.encode(answer) }
}

fn Depots.follow_script(edit self, method: Str, id: Str, now: MonotonicTime) -> FakeResponse? {
  place = try @requests.get(id)?.order.place
  edit script = @scripts.get((method, place)) else return none
  reply = if script.replies.size > 1 { script.replies.remove(0) } else { script.replies[0] }
  if script.begins_anyway { @accept(id, now) }
  reply
}

fn Depots.accept(edit self, id: Str, now: MonotonicTime) {
  if @searches.has(id) { return }
  order = @requests.get(id)?.order else panic("it was requested")
  is_busy = @searches.any((_, other) => {
    other.order.depot == order.depot and now < (other.canceled else other.ends)
  })

  if is_busy and @declines_when_busy { @declines.add(order.place) }
  usual = if @declines.has(order.place) { 0s } else { 1m * order.minutes }
  duration = @takes.get(order.place) else usual
  @searches[id] = FakeSearch { order, began: now, ends: now + duration }
}

fn Depots.answer(self, search: FakeSearch, now: MonotonicTime) -> service.Answer {
  place = search.order.place
  if @declines.has(place) { return :declined }
  if search.canceled is not none { return :canceled }
  if now < search.ends { return :searching }
  if @abandons.has(place) { return :canceled }
  if @reports.get(place) is some(found) { return :done(service.Finds { found }) }
  :done(service.Finds { found: @hidden.keys().filter(parcel => @hidden.get(parcel) == place) })
}

fn is_rejection(status: Int) -> Bool { status is 400..=407 | 409..=428 | 430..=499 }

// ## Setting a scene

pub fn Depots.hide(edit self, place: Str, parcels: [Str]) {
  for parcel in parcels { @hidden[parcel] = place }
}

pub fn Depots.hide_each(edit self, hiding_places: [PlaceRow?]) {
  for parcel, place in hiding_places {
    if place is some(row) { @hide("place{row}", ["parcel{parcel}"]) }
  }
}

// A method's calls about the place get these replies in turn, and then the last one for ever.
// Such a call has no effect, except that with `begins_anyway`, its search begins.
pub fn Depots.script(
  edit self,
  method: Str,
  place: Str,
  take replies: List<FakeResponse>,
  begins_anyway: Bool = false,
) {
  @scripts[(method, place)] = Script { replies, begins_anyway }
}

pub fn bare(status: Int) -> FakeResponse { FakeResponse { status } }

pub fn saying(answer: service.Answer) -> FakeResponse { FakeResponse { body: json.encode(answer) } }

pub type Conduct = on_time | quick | late | silent | declines | abandons

// A 4xx would seldom be one of those that stop a depot, so they have a case of their own.
pub type Rejection = common(CommonStatus) | other(ClientStatus)
pub type CommonStatus = Int where 400 <= it <= 406
pub type ClientStatus = Int where 400 <= it <= 499 and it != 408 and it != 429

pub data Trouble { request: Rejection?, poll: Rejection?, fails_to_cancel: Bool, declines: Bool }

pub fn Depots.cause(edit self, trouble: Trouble, place: Str) {
  for (method, rejection) in [("PUT", trouble.request), ("GET", trouble.poll)] {
    match rejection {
      some(:common(status)) => @script(method, place, [bare(status)])
      some(:other(status)) => @script(method, place, [bare(status)])
      none => {}
    }
  }

  if trouble.fails_to_cancel { @script("DELETE", place, [bare(503)]) }
  if trouble.declines { @declines.add(place) }
}

// ## What the service saw

pub fn Depots.first_search_of(self, place: Str) -> FakeSearch {
  @searches.values().first_where(search => search.order.place == place)
    else panic("it was never requested")
}

pub fn Depots.first_request_for(self, place: Str) -> FakeRequest {
  @requests.values().first_where(request => request.order.place == place)
    else panic("it was never requested")
}

pub fn Depots.orders_for(self, place: Str) -> List<service.Order> {
  @searches.values().map(search => search.order).filter(order => order.place == place)
}

pub fn Depots.methods_for(self, id: Str) -> List<Text> {
  @calls.filter(call => call.1 == id).map(call => call.0)
}

// Lists each search with the minute in which it began, and the one in which it was canceled.
pub fn Depots.timeline(self) -> List<Text> {
  searches = @searches.values()
  start = searches.map(search => search.began).min() else return []
  searches
    .map(search => {
      began = "{((search.began - start).seconds() / 60).zero_pad(2)} {search.order.place}"
      canceled = search.canceled else return began
      "{began}, canceled {((canceled - start).seconds() + 30) / 60}"
    })
    .sorted()
}

pub fn FakeRequest.rejection(self) -> Call? {
  @calls.filter(call => call.method == "PUT" and is_rejection(call.status)).first()
}

// Every try was rejected, so none was passed on.
fn FakeRequest.was_turned_away(self) -> Bool {
  @calls.all(call => call.method != "PUT" or is_rejection(call.status))
}

pub fn FakeRequest.charge(self) -> Int {
  if @was_turned_away() { 0 } else { @order.minutes }
}
