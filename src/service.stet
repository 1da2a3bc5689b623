// The carrier's search service, which passes each search to its depot. README.md has the protocol.
import json { Json }
import system
import tasks
import web
import ./manifest { Kind }
import ./pause

// How long to keep trying to cancel a search, during a hunt and after it. The second has to leave
// time for the report, which is due in five seconds.
const cancel_time_limit = 1m
const last_cancel_time_limit = 4s

const time_between_cancels = 1s

// This has room for tens of thousands of finds in one place. Decoding an answer can't be
// interrupted, so larger ones could hold up the report.
const max_answer_bytes = 1 << 20

pub data Service { api: web.Client, poll: Duration }

pub data Order { depot: Text, place: Text, kind: Kind, minutes: Int, parcels: List<Text> }
pub Order is Json

// Reports progress on standard error.
pub fn Order.log(self, news: Str) { Log.line(system.unquoted_line("{@depot}: {@place}: {news}")) }

// `found` has no default, so that a garbled answer can't pass for an empty search.
pub data Finds { found: List<Text> }

pub type Answer = searching | done(Finds) | declined | canceled
pub Answer is Json { tag = :member("status") }

// What became of a request.
pub type Receipt =
  | acknowledged  // the service has answered `searching`
  | unknown       // it can't be repeated, and the service has no record of it
  | rejected(http_status: u16)

// How far a request may have got. Any call about its search can show that it got further.
pub type Reach = nowhere | service | depot

type Stage =
  | requesting
  | only_asking  // it mustn't be requested now, but an earlier request may have arrived
  | acknowledged

// Requests a search, and waits until its depot has finished or dropped it. Returns none if the
// service rejects a call or the task is canceled, in which case the search may still be running.
// `on_receipt` is called at most once, as soon as there's one to give. Unless
// `may_request`, it only asks about the search. It never asks about one that has got nowhere.
pub fn Service.search(
  self,
  id: Str,
  order: Order,
  edit reach: Reach,
  may_request: Bool,
  on_receipt: fn(Receipt),
) -> Answer? {
  // It only requests this order and asks about it.
  claim before web.Client.send(_, _, call) {
    call.method == "GET"
      or (may_request
        and call.method == "PUT"
        and call.body is :json(sent)
        and sent == json.encode(order))
  }

  claim if result is some(answer) { answer is not :searching and was_received(answer) }
  claim if reach is not :depot { (old reach) is not :depot and was_kept_from_depot() }
  claim (reach is :nowhere) == ((old reach) is :nowhere and was_never_sent())

  body = json.encode(order)
  var stage = if may_request { Stage.requesting } else { Stage.only_asking }, has_warned = false
  loop {
    // No call is begun in a canceled task, since its result wouldn't say that it wasn't sent.
    if reach is :nowhere and (stage is :only_asking or tasks.is_canceled()) { return none }

    // Every try has the same id, so the depot sees one search however many of them arrive.
    result = @api.send("/searches/{id}", stage.call(body))
    answer = answer_in(result)
    reach = reach.after(result)
    if stage.receipt(result, answer, tasks.is_canceled()) is some(receipt) {
      on_receipt(receipt)
      if receipt is :rejected(_) and reach is :depot {
        order.log("an earlier try may have reached the depot, so it stays charged")
      }
    }

    match take answer {
      some(:searching) => stage = :acknowledged
      some(end) => return end
      none if tasks.is_canceled() => return none
      none => {
        order.log_trouble(result, edit has_warned)
        if is_rejection(result) { return none }
      }
    }

    if tasks.sleep(@poll) is not :woke { return none }
    if stage is :requesting and 1m * order.minutes > tasks.deadline_left() {
      order.log("too late to request it again")
      stage = :only_asking
    }
  }
}

fn Stage.call(self, body: Str) -> web.Request {
  if self is :requesting {
    web.Request { method: "PUT", body: :json(body), max_body: max_answer_bytes }
  } else {
    web.Request { max_body: max_answer_bytes }
  }
}

// Returns what a call at this stage has shown about the request. A rejection counts even if it
// arrives as the task is canceled.
fn Stage.receipt(self, result: web.SendResult, answer: Answer?, is_canceled: Bool) -> Receipt? {
  match (self, try result.status()) {
    (:requesting | :only_asking, _) if answer is some(:searching) => :acknowledged
    (:requesting, status) if is_rejection(result) => :rejected(status)
    (:only_asking, 404) if not is_canceled => :unknown
    else => none
  }
}

// This never goes back, since a rejection says nothing of the tries before it.
fn Reach.after(self, result: web.SendResult) -> Reach {
  match result {
    :not_sent(_) | :invalid(_) => self

    // The HTTP client made the call twice, and we don't see what became of the first. It does that
    // only to a GET whose reused connection closed. A PUT that's dropped comes back with no status,
    // and would only get here if it were marked `:repeatable`, or the client were given a `retry`.
    :response(response) if response.maybe_duplicate => :depot

    // The service doesn't pass on a request that it answers with a 4xx. After a 5xx, it may have.
    _ if self is not :depot and result.status() is some(400..=499) => :service
    else => :depot
  }
}

// Trouble that may pass is logged only the first time.
fn Order.log_trouble(self, result: web.SendResult, edit has_warned: Bool) {
  if is_rejection(result) {
    @log("giving up: {trouble(result)}")
  } else if not has_warned {
    @log("still trying: {trouble(result)}")
    has_warned = true
  }
}

// Cancels a search, even if the task is past its deadline. The answer is `:done` if the depot had
// already finished it, and none if the service never said how it ended.
pub fn Service.cancel(self, id: Str, order: Order, edit reach: Reach) -> Answer? {
  claim before web.Client.send(_, _, call) {
    call.method == "DELETE" or (call.method == "GET" and was_told(204))
  }

  claim web.Client.send called
  claim if result is some(answer) { confirms_stop(answer) }
  claim if reach is not :depot { (old reach) is not :depot and was_kept_from_depot() }

  var cancellation = Cancellation { api: @api, id, order, reach }
  var answer = cancellation.try_for(cancel_time_limit)
  if answer is none and tasks.is_canceled() {
    answer = tasks.uncanceled(forever, () => cancellation.try_for(last_cancel_time_limit))
  }

  reach = cancellation.reach
  answer
}

type Cancellation {
  api: read web.Client,
  id: Str,
  order: read Order,
  reach: Reach,
  is_only_asking: Bool = false,  // its DELETE got a 204, which doesn't say how the search ended
}

// No call gets through while the program is paused, so the time starts again after a pause.
fn Cancellation.try_for(edit self, time_limit: Duration) -> Answer? {
  loop {
    invariant if @reach is not :depot { (old @reach) is not :depot and was_kept_from_depot() }

    (answer, was_paused) = tasks.race(() => @keep_trying(), () => pause.comes_within(time_limit))
    if answer is not none or not was_paused { return answer }
  }
}

// Goes on until the service confirms or rejects the cancellation, or the task is canceled.
fn Cancellation.keep_trying(edit self) -> Answer? {
  loop {
    invariant if @reach is not :depot { (old @reach) is not :depot and was_kept_from_depot() }

    method = if @is_only_asking { "GET" } else { "DELETE" }
    result = @api.send("/searches/{@id}", web.Request { method, max_body: max_answer_bytes })
    if answer_in(result) is some(answer) {
      if answer is not :searching { return answer }
      if @reach is not :depot {
        @order.log("the service says it's searching, so it stays charged")
      }

      @reach = :depot
    }

    if result.status() is some(404) { return Answer.canceled }
    if result.status() is some(204) and not @is_only_asking {
      @is_only_asking = true
    } else if is_rejection(result) or tasks.sleep(time_between_cancels) is not :woke {
      return none
    }
  }
}

// The service gave this answer, with a status that means success.
spec fn was_received(answer: Answer) -> Bool {
  any web.Client.send(_, _, _) returned reply {
    reply is :response(response)
      and 200 <= response.status < 300
      and response.body.utf8() is some(body)
      and json.try_decode<Answer>(body) == answer
  }
}

spec fn was_told(status: u16) -> Bool {
  any web.Client.send(_, _, _) returned reply { reply.status() == status }
}

// The service's responses bear the receipt out.
pub spec fn was_earned(receipt: Receipt) -> Bool {
  match receipt {
    :acknowledged => was_received(:searching)
    :unknown => was_told(404)
    :rejected(status) => any web.Client.send(_, _, call) returned reply {
      call.method == "PUT" and reply.status() == status
    }
  }
}

pub spec fn was_never_sent() -> Bool {
  every web.Client.send(_, _, _) returned reply { reply is :not_sent(_) | :invalid(_) }
}

// Every try of the request was left unsent or got a 4xx, and no call was told `searching`.
pub spec fn was_kept_from_depot() -> Bool {
  was_always_turned_away = every web.Client.send(_, _, call) returned reply {
    call.method != "PUT"
      or reply is :not_sent(_) | :invalid(_)
      or (reply.status() is some(status) and 400 <= status < 500)
  }

  was_always_turned_away and not was_received(:searching)
}

// The service said that the search is over, or that it has no such search.
spec fn confirms_stop(answer: Answer) -> Bool {
  (answer is not :searching and was_received(answer)) or (answer is :canceled and was_told(404))
}

fn answer_in(result: web.SendResult) -> Answer? {
  :response(response) = result else return none
  if response.ok() { json.try_decode<Answer>(try response.body.utf8()) } else { none }
}

// Says whether a call failed in a way that trying again wouldn't help.
fn is_rejection(result: web.SendResult) -> Bool {
  if result is :invalid(_) { return true }
  result.status() is some(status) and 400 <= status < 500 and status != 408 and status != 429
}

fn trouble(result: web.SendResult) -> Text {
  match result {
    :response(response) if response.ok() => "the answer can't be read"
    :response(response) => "the service responded with status {response.status}"
    else => "{result}"
  }
}
