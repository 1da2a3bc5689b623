import ./samples { finding, parcel, place, small }

fn Hunt.ask(edit self, name: Str) -> SearchId { @request(place(name)) else panic("it fits") }

fn Hunt.begin(edit self, name: Str) -> SearchId {
  id = @ask(name)
  @acknowledge(id)
  id
}

fn Hunt.status(self, id: SearchId) -> Status { @searches[id].status }

test "a depot's last minute can be requested, and no more" {
  var hunt = Hunt.new(small())
  _ = hunt.begin("cage-1")
  _ = hunt.begin("cage-1")
  expect hunt.request(place("bag-2")) is none
  expect hunt.request(place("bag-1")) is not none  // This one is at another depot.
}

test "minutes don't come back when a search is finished, declined or canceled" {
  var hunt = Hunt.new(small())
  truck = hunt.begin("truck-1")
  hunt.settle(truck, each(finding([]), Outcome.declined, Outcome.canceled))
  expect hunt.request(place("truck-1")) is none
}

test "a rejected search gives back its own minutes, once" {
  var hunt = Hunt.new(small())
  _ = hunt.begin("bag-1")
  truck = hunt.ask("truck-1")
  hunt.reject(truck, 422)
  hunt.settle(truck, :canceled)
  for _ in 0..each(1, 2) { hunt.give_back(truck) }
  expect hunt.minutes_left(hunt.searches[truck].depot) == 25
    and hunt.status(truck) == :rejected(422)
}

test "a search that's called off before it's sent ends as unsent, and gives its minutes back" {
  var hunt = Hunt.new(small())
  cage = hunt.begin("cage-1")
  bag = hunt.ask("bag-1")
  hunt.settle(cage, finding(["A", "B"]))
  hunt.settle(bag, :unsent)
  hunt.give_back(bag)
  expect hunt.status(bag) == :unsent and hunt.minutes_left(hunt.searches[bag].depot) == 30
}

test "silence and refusals leave every score as it was" {
  var hunt = Hunt.new(small())
  before = scores.score_places(hunt.lost, hunt.evidence)
  cage = hunt.begin("cage-1")
  hunt.mark_overdue(cage)
  hunt.settle(cage, each(Outcome.declined, Outcome.canceled))
  expect scores.score_places(hunt.lost, hunt.evidence).items == before.items
}

test "a find calls off only the searches that nothing missing needs" {
  var hunt = Hunt.new(small())
  cage = hunt.begin("cage-1")
  bag = hunt.begin("bag-1")
  truck = hunt.begin("truck-1")
  hunt.mark_overdue(bag)
  hunt.settle(cage, finding(["A", "B", "C"]))
  expect hunt.status(bag) == :called_off
  expect hunt.status(truck) == :running  // D is still missing.
}

test "a search that's called off keeps its crew until it has ended" {
  var hunt = Hunt.new(small())
  cage = hunt.begin("cage-1")
  bag = hunt.begin("bag-1")
  hunt.settle(cage, finding(["A", "B"]))
  expect hunt.status(bag).is_called_off() and hunt.status(bag).holds_crew()
  hunt.settle(bag, each(finding([]), Outcome.declined, Outcome.canceled))
  expect not hunt.status(bag).holds_crew()
}

test "an answer that crosses its cancellation still counts, and the first find stands" {
  var hunt = Hunt.new(small())
  cage = hunt.begin("cage-1")
  bag = hunt.begin("bag-1")
  hunt.settle(cage, finding(["A", "B"]))
  hunt.settle(bag, finding(["A", "D", "D"]))  // D was never scanned into this bag.
  expect hunt.status(bag) == :searched(Findings {
    new_finds: [parcel("D")],
    also_reported: [parcel("A")],
    was_empty: false,
  })

  expect hunt.evidence.found_at.get(parcel("A")) == place("cage-1")
  expect hunt.evidence.found_at.get(parcel("D")) == place("bag-1")
}

test "a search that was called off isn't blamed on its depot" {
  var hunt = Hunt.new(small())
  cage = hunt.begin("cage-1")
  bag = hunt.begin("bag-1")
  hunt.settle(cage, finding(["A", "B"]))
  hunt.mark_overdue(bag)
  hunt.settle(bag, each(Outcome.declined, Outcome.canceled))
  expect hunt.status(bag) == :called_off
}

test "a request that isn't acknowledged can be called off, but can't become overdue" {
  var hunt = Hunt.new(small())
  cage = hunt.begin("cage-1")
  bag = hunt.ask("bag-1")
  hunt.mark_overdue(bag)
  expect hunt.status(bag).holds_crew()
  hunt.settle(cage, finding(["A", "B"]))
  hunt.acknowledge(bag)
  expect hunt.status(bag) == :stopping
}

test "a withdrawn request keeps its crew until it has ended, and a find doesn't change how" {
  var hunt = Hunt.new(small())
  cage = hunt.begin("cage-1")
  bag = hunt.ask("bag-1")
  hunt.withdraw(bag)
  hunt.settle(cage, finding(["A", "B"]))
  expect hunt.status(bag).holds_crew()
  (outcome, status) = each((Outcome.canceled, Status.canceled), (:declined, :declined))
  hunt.settle(bag, outcome)
  expect hunt.status(bag) == status
}

test "a rejection outlasts a call-off, but not the news that the search was declined or finished" {
  var hunt = Hunt.new(small())
  cage = hunt.begin("cage-1")
  bag = hunt.ask("bag-1")
  is_rejected_first = each(true, false)
  if is_rejected_first { hunt.reject(bag, 403) }
  hunt.settle(cage, finding(["A", "B"]))
  if not is_rejected_first { hunt.reject(bag, 403) }
  expect hunt.status(bag).holds_crew()

  outcome = each(Outcome.canceled, :declined, finding([]))
  hunt.settle(bag, outcome)
  expect match outcome {
    :canceled => hunt.status(bag) == :rejected(403)
    :declined => hunt.status(bag) == :declined
    else => hunt.status(bag) is :searched(_)
  }

  expect hunt.request(place("truck-1")) is none and hunt.request(place("bag-2")) is not none
}
