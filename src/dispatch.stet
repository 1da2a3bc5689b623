// Runs a hunt, with one task for each search that's under way.
import tasks
import uuid
import ./hunt { Hunt, Outcome, SearchId }
import ./manifest { Manifest }
import ./planner
import ./report
import ./service { Answer, Order, Receipt, Service, was_earned }

// A search is overdue once this many times its minutes have passed since it was acknowledged.
const patience = 2

// The log blocks every task, so one broken answer mustn't be able to fill it.
const max_strangers_logged = 100

const changed = tasks.Notify.new()

shared port Desk = DeskState {
  next_step,
  awaits_receipt,
  is_called_off,
  note_receipt,
  mark_overdue,
  settle,
  snapshot,
}

// `under_way` counts the jobs that haven't been settled, including those being canceled.
type DeskState { hunt: Hunt, poll: Duration, under_way: Int = 0 }

data Job { id: SearchId, order: Order }
type Step = start(Job) | finish

// Returns none if there's nothing to do until some search ends or becomes overdue.
fn DeskState.next_step(edit self, time_left: Duration) -> Step? {
  // A job stands for one new record, and asks for just what that record is charged with.
  claim if result is some(:start(job)) {
    Int(job.id) == old @hunt.searches.size
      and @hunt.searches.size == old @hunt.searches.size + 1
      and is_order_for(job.order, @hunt, job.id)
  } else {
    @hunt.searches == old @hunt.searches
  }

  place = planner.next_place(@hunt, time_left, @poll) else {
    return if @under_way == 0 { :finish } else { none }
  }

  id = @hunt.request(place) else panic("the planner only chooses searches that are allowed")
  @under_way += 1
  :start(Job { id, order: order_for(@hunt, id) })
}

spec fn is_order_for(order: Order, hunt: Hunt, id: SearchId) -> Bool {
  search = hunt.searches[id]
  order.depot == hunt.lost.depots[search.depot].name
    and order.place == hunt.lost.places[search.place].name
    and order.minutes == search.minutes
}

fn order_for(hunt: Hunt, id: SearchId) -> Order {
  claim is_order_for(result, hunt, id)

  search = hunt.searches[id]
  place = hunt.lost.places[search.place]
  Order {
    depot: hunt.lost.depots[search.depot].name,
    place: place.name,
    kind: place.kind,
    minutes: search.minutes,
    parcels: hunt.lost.parcel_names(hunt.sought_at(search.place)),
  }
}

fn DeskState.awaits_receipt(self, id: SearchId) -> Bool { @hunt.searches[id].status is :requested }

fn DeskState.is_called_off(self, id: SearchId) -> Bool { @hunt.searches[id].status.is_called_off() }

fn DeskState.note_receipt(edit self, id: SearchId, receipt: Receipt) {
  match receipt {
    :acknowledged => @hunt.acknowledge(id)
    :unknown => @hunt.withdraw(id)
    :rejected(http_status) => @hunt.reject(id, http_status)
  }

  changed.wake_all()
}

fn DeskState.mark_overdue(edit self, id: SearchId) {
  @hunt.mark_overdue(id)
  changed.wake_all()
}

// Returns how the search ended, in words.
fn DeskState.settle(edit self, id: SearchId, outcome: Outcome) -> Text {
  claim Hunt.settle.calls.size == 1
  claim before Hunt.settle(_, settled, how) { settled == id and how == outcome }

  @hunt.settle(id, outcome)
  @under_way -= 1
  changed.wake_all()
  report.describe(@hunt.searches[id].status, @hunt.lost)
}

fn DeskState.snapshot(self) -> Hunt { @hunt }

// Searches until the deadline, or until nothing more can be tried. Searches that are still running
// then are canceled, which can take a few seconds more.
pub fn run(lost: Manifest, service: Service, deadline: Duration) -> Hunt {
  run_id = uuid.v4(Random.bytes(16))
  with Desk = DeskState { hunt: Hunt.new(lost), poll: service.poll } {
    _ = tasks.within(deadline, () => {
      tasks.workers(max_tasks: tasks.unlimited, next_job, job => {
        carry_out(job, "{run_id}-{Int(job.id)}", lost, service)
      })
    })

    Desk.snapshot()
  }
}

fn next_job() -> tasks.Next<Job> {
  step = changed.wait_for_item(() => Desk.next_step(tasks.deadline_left()))
  if step is :ok(:start(job)) { :ok(job) } else { :done }
}

fn carry_out(job: Job, public_id: Str, lost: Manifest, service: Service) {
  // The job's order is placed once, and canceled only if the wait for it ends with no answer.
  claim Service.search.calls.size == 1
  claim before Service.search(_, id, order, _) { id == public_id and order == job.order }
  claim before Service.cancel(_, id) { id == public_id and Service.search returned none }

  // Its request counts as acknowledged, unknown or rejected only if the service said so.
  claim before Desk.note_receipt(id, receipt) { id == job.id and was_earned(receipt) }

  // It's recorded as searched just if its depot said that it's done.
  claim Desk.settle.calls.size == 1
  claim before Desk.settle(id, outcome) {
    is_done = Service.search returned some(:done(_)) or Service.cancel returned some(:done(_))
    id == job.id and (outcome is :searched(_, _)) == is_done
  }

  // Its finds are the ones that the answer names.
  claim before Desk.settle(_, outcome) {
    if outcome is :searched(_, _) {
      (any Service.search(_, _, _, _) returned some(:done(finds)) {
        is_outcome_of(outcome, finds.found, lost)
      })
        or (any Service.cancel(_, _) returned some(:done(finds)) {
          is_outcome_of(outcome, finds.found, lost)
        })
    }
  }

  // By then the search is known to be over, or the user has been warned.
  claim before Desk.settle(_, _) {
    Service.search returned some(_) or Service.cancel returned some(_) or warn_unconfirmed called
  }

  order = job.order
  order.log("searching {order.minutes} min for {order.parcels.join(", ")}")
  answer = tasks.cancel_when(
    () => service.search(public_id, order, receipt => Desk.note_receipt(job.id, receipt)),
    () => watch(job),
  )

  outcome: Outcome = match answer {
    some(:done(finds)) => recognize(finds.found, order, lost)
    some(_) => :declined
    none => match service.cancel(public_id) {
      some(:done(finds)) => recognize(finds.found, order, lost)
      some(:declined) => :declined
      some(_) => :no_answer
      none => {
        warn_unconfirmed(order)
        :no_answer
      }
    }
  }

  order.log(Desk.settle(job.id, outcome))
}

fn warn_unconfirmed(order: Order) {
  order.log("the cancellation wasn't confirmed, so the depot may still be searching")
}

// Returns once the search is called off. Until then a late one is kept open, since it's still
// needed.
fn watch(job: Job) {
  if not changed.wait_until(() => not Desk.awaits_receipt(job.id)) { return }

  time_allowed = 1m * job.order.minutes * patience
  if changed.wait_until(time_allowed, () => Desk.is_called_off(job.id)) { return }
  if tasks.is_canceled() { return }

  job.order.log("overdue")
  Desk.mark_overdue(job.id)
  _ = changed.wait_until(() => Desk.is_called_off(job.id))
}

spec fn is_outcome_of(outcome: Outcome, names: [Text], lost: Manifest) -> Bool {
  outcome is :searched(found, strangers)
    and lost.has_these_names(found, names)
    and found.size + strangers == names.size
}

fn recognize(names: [Text], order: Order, lost: Manifest) -> Outcome {
  claim is_outcome_of(result, names, lost)

  (parcels, strangers) = lost.identify(names)
  for name in strangers.first_items(max_strangers_logged) {
    order.log("{name} turned up, but isn't in the manifest")
  }

  unnamed = strangers.size - max_strangers_logged
  if unnamed > 0 {
    order.log("{unnamed} more turned up that aren't in the manifest")
  }

  :searched(parcels, strangers.size)
}
