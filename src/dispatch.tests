import ./samples { finding, small }

fn DeskState.start(edit self) -> Job {
  some(:start(job)) = @next_step(1h) else panic("a crew is free")
  job
}

test "a search isn't sent if its depot refused us while its line was being saved" {
  var desk = DeskState { hunt: Hunt.new(small()), poll: 5s, run_id: "r", outbox: Outbox.new(0) }
  (leeds, york, also_york) = (desk.start(), desk.start(), desk.start())
  desk.note_saved(requests: 2, ends: 0)
  expect desk.is_saved(york.id) and not desk.is_saved(also_york.id)

  desk.note_receipt(york.id, :rejected(403))
  expect desk.may_request(leeds.id) and not desk.may_request(also_york.id)
}

test "a search that the service doesn't know is withdrawn, so that a find can't call it off" {
  var desk = DeskState { hunt: Hunt.new(small()), poll: 5s, run_id: "r", outbox: none }
  (cage, bag) = (desk.start(), desk.start())
  (is_unknown, words) = each((true, "no answer"), (false, "no longer needed"))
  if is_unknown { desk.note_receipt(bag.id, :unknown) }
  _ = desk.settle(cage.id, cage.public_id, finding(["A", "B"]), :depot)
  expect desk.settle(bag.id, bag.public_id, :canceled, :depot) == words
}

test "each search's minutes come back when its own end line is saved" {
  var desk = DeskState { hunt: Hunt.new(small()), poll: 5s, run_id: "r", outbox: Outbox.new(0) }
  jobs = [desk.start(), desk.start(), desk.start()]
  desk.note_saved(requests: 3, ends: 0)
  for job in reverse jobs {
    desk.note_receipt(job.id, :rejected(422))
    _ = desk.settle(job.id, job.public_id, :canceled, :service)
  }

  desk.note_saved(requests: 0, ends: 1)
  expect desk.hunt.searches.map(search => search.minutes_charged()) == [10, 5, 0]
  desk.note_saved(requests: 0, ends: 2)
  expect desk.hunt.searches.map(search => search.minutes_charged()) == [0, 0, 0]
}
