import sim
import tasks
import unix { FakeProcess, Process }

with Process = FakeProcess {}

const searching = `{"status":"searching"}`
const canceled = `{"status":"canceled"}`
const found_a = `{"status":"done","found":["A"]}`

fn service() -> Service {
  Service { api: web.Client { site: web.site("https://carrier.example") }, poll: 5s }
}

fn order() -> Order {
  Order { depot: "York", place: "bag-1", kind: :bag, minutes: 5, parcels: ["A", "B"] }
}

// Returns the answer to a search that gets these replies, the method of each call it made, the
// receipts that it gave, and how far its request may have got.
fn search_with(replies: [web.SendResult]) -> (Answer?, List<Text>, List<Receipt>, Reach) {
  var http = web.FakeHttp { replies: copy replies }, receipts = List<Receipt>()
  var reach = Reach.nowhere
  answer = with Http = edit http {
    service()
      .search("s1", order(), edit reach, may_request: true, receipt => receipts.push(receipt))
  }

  expect http.sent[0].body.utf8()
    == `{"depot":"York","place":"bag-1","kind":"bag","minutes":5,"parcels":["A","B"]}`
  expect http.sent.all(call => call.url == "https://carrier.example/searches/s1")
  (answer, http.sent.map(call => call.method), receipts, reach)
}

fn cancel() -> Answer? {
  var reach = Reach.depot
  service().cancel("s1", order(), edit reach)
}

fn cancel_with(replies: [web.SendResult]) -> Answer? {
  with Http = web.FakeHttp { replies: copy replies } { cancel() }
}

test "a search is requested until it's acknowledged, and then polled until it's done" {
  (answer, methods, receipts, _) = search_with([
    :timed_out,
    web.reply(each(408, 429)),
    web.reply(202, searching),
    web.reply(500),
    web.reply(200, searching),
    web.reply(200, found_a),
  ])
  expect answer == :done(Finds { found: ["A"] })
  expect methods == ["PUT", "PUT", "PUT", "GET", "GET", "GET"] and receipts == [:acknowledged]
}

test "a request that no longer fits isn't repeated, but still counts if it did arrive" {
  replies: List<web.SendResult> = [
    :timed_out,
    :timed_out,
    web.reply(200, searching),
    web.reply(200, found_a),
  ]
  (answer, methods, receipts, _) = tasks.limit_waits(5m + 7s, () => search_with(replies))
  expect answer == :done(Finds { found: ["A"] })
  expect methods == ["PUT", "PUT", "GET", "GET"] and receipts == [:acknowledged]
}

test "a request that no longer fits is given up if the service doesn't know of it" {
  replies: List<web.SendResult> = [:timed_out, :timed_out, web.reply(503), web.reply(404)]
  (answer, methods, receipts, _) = tasks.limit_waits(5m + 7s, () => search_with(replies))
  expect answer is none and methods == ["PUT", "PUT", "GET", "GET"] and receipts == [:unknown]
}

test "a garbled or failed reply isn't taken for an empty search" {
  garbled = each(
    web.reply(200, `{"status":"done"}`),
    web.reply(200, `{"status":"done","found":null}`),
    web.reply(200, `{"status":"done","found":[`),
    web.reply(200, "<html>"),
    web.reply(204),
    web.reply(500, `{"status":"done","found":[]}`),
  )
  expect search_with([garbled, web.reply(200, found_a)]).0 == :done(Finds { found: ["A"] })
}

test "an answer of over 1 MiB is no answer, to any call" {
  empty = `{"status":"done","found":[]}`
  (size, is_read) = each((1 << 20, true), ((1 << 20) + 1, false))
  long = web.reply(200, empty.pad_end(size))
  short = web.reply(200, found_a)
  expected: Answer = :done(Finds { found: if is_read { [] } else { ["A"] } })
  expect search_with([long, short]).0 == expected
  expect search_with([web.reply(202, searching), long, short]).0 == expected
  expect cancel_with([long, short]) == expected
}

test "a depot may decline, and a rejected call isn't repeated" {
  expect search_with([web.reply(200, `{"status":"declined"}`)]).0 == :declined
  reply = each(web.reply(400), web.reply(403), web.SendResult.invalid("bad address"))
  (answer, methods, receipts, _) = search_with([reply])
  expect answer is none and methods == ["PUT"]
  expect receipts == if reply.status() is some(status) { [:rejected(status)] } else { [] }
}

test "a rejected request may have reached its depot just if an earlier try may have" {
  (earlier, may_have_arrived): (web.SendResult, Bool) = each(
    (:not_sent(:timed_out), false),
    (web.reply(408), false),
    (web.reply(429), false),
    (:timed_out, true),
    (web.reply(302), true),
    (web.reply(500), true),
    (web.reply(503), true),
    (web.reply(200, "<html>"), true),
  )
  between: List<web.SendResult> = each([], [web.reply(429)])
  replies: List<web.SendResult> = [earlier]
  (_, _, receipts, reach) = search_with(replies + between + [web.reply(403)])
  expect receipts == [:rejected(403)] and (reach is :depot) == may_have_arrived
}

test "a rejection says nothing of an earlier try that the HTTP client made by itself" {
  (maybe_duplicate, reach) = each((false, Reach.service), (true, Reach.depot))
  expect Reach.nowhere.after(:response(web.Response { status: 403, maybe_duplicate })) == reach
}

test "a request that was never sent isn't asked about once it no longer fits" {
  replies: List<web.SendResult> = [:not_sent(:timed_out), :not_sent(:denied)]
  (answer, methods, receipts, reach) = tasks.limit_waits(5m + 7s, () => search_with(replies))
  expect answer is none and methods == ["PUT", "PUT"] and receipts == [] and reach is :nowhere
}

test "a new search makes no call if its depot has refused us, or its time is already up" {
  (may_request, time_left) = each((false, 1h), (true, 0s))
  var http = web.FakeHttp {}, reach = Reach.nowhere
  answer = with Http = edit http {
    tasks.limit_waits(
      time_left,
      () => service().search("s1", order(), edit reach, may_request, _ => {}),
    )
  }

  expect answer is none and http.sent.is_empty() and reach is :nowhere
}

test "a rejected poll isn't taken for a rejected request" {
  (answer, _, receipts, _) = search_with([web.reply(202, searching), web.reply(each(403, 404))])
  expect answer is none and receipts == [:acknowledged]
}

test "a cancellation is repeated until it's confirmed, and brings back a finished search" {
  expect cancel_with([web.reply(503), each(web.reply(200, canceled), web.reply(404))]) == :canceled
  expect cancel_with([web.reply(200, searching), web.reply(200, found_a)])
    == :done(Finds { found: ["A"] })
  expect cancel_with([web.reply(403)]) is none
  expect cancel_with(List.filled(100, web.reply(503))) is none
}

test "after a 204 it asks how the search ended, and nothing is confirmed until it's told" {
  var http = web.FakeHttp { replies: [web.reply(204), web.reply(503), web.reply(200, found_a)] }
  answer = with Http = edit http { cancel() }
  expect answer == :done(Finds { found: ["A"] })
  expect http.sent.map(call => call.method) == ["DELETE", "GET", "GET"]

  (later, word): (web.SendResult, Answer?) = each(
    (web.reply(200, canceled), some(:canceled)),
    (web.reply(404), some(:canceled)),
    (web.reply(200, searching), none),
    (web.reply(204), none),
    (web.reply(403), none),
    (web.reply(503), none),
  )
  expect cancel_with(List.filled(1, web.reply(204)) + List.filled(100, later)) == word
}

test "a cancellation is tried every second for a minute" {
  sim.set_max_delay(0ms)
  started = Clock.monotonic()
  expect cancel_with(List.filled(100, web.reply(each(503, 204)))) is none
  expect Clock.monotonic() - started == 1m
  expect cancel_with(List.filled(59, web.reply(503)) + [web.reply(404)]) == :canceled
}
