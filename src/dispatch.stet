// Runs a hunt, with one task for each search that's under way.
import io
import tasks
import uuid
import ./history { History }
import ./hunt { Hunt, Outcome, SearchId, Status, without_unsaved }
import ./journal { End, HttpStatus, PublicId }
import ./journal_file { JournalFile }
import ./manifest { Manifest }
import ./outbox { Batch, Outbox }
import ./planner
import ./report
import ./service {
  Answer, Order, Reach, Receipt, Service, was_earned, was_kept_from_depot, was_never_sent,
}

// A search is overdue once this many times its minutes have passed since it was acknowledged.
const patience = 2

// The log blocks every task, so one broken answer mustn't be able to fill it.
const max_strangers_logged = 100

const changed = tasks.Notify.new()

shared port Desk = DeskState {
  next_step,
  is_picked_up,
  may_request,
  awaits_receipt,
  is_called_off,
  note_receipt,
  mark_overdue,
  settle,
  is_saved,
  is_closed,
  take_batch,
  note_saved,
  close,
  snapshot,
}

// `under_way` counts the jobs that haven't been settled, including those being canceled.
// A line goes in the outbox in the same step as its change to the hunt, so both have one order.
type DeskState {
  hunt: Hunt,
  poll: Duration,
  run_id: Text,
  outbox: Outbox?,
  under_way: Int = 0,
  giving_back: Set<SearchId> = Set(),  // the searches whose ends give their minutes back
}
  claim every method except [settle] { identical(@giving_back, old @giving_back) }

data Job { id: SearchId, public_id: PublicId, order: Order }
type Step = start(Job) | finish

// Returns none if there's nothing to do until some search ends or becomes overdue.
fn DeskState.next_step(edit self, time_left: Duration) -> Step? {
  // A job stands for one new record, and asks for just what that record is charged with.
  claim if result is some(:start(job)) {
    Int(job.id) == old @hunt.searches.size
      and @hunt.searches.size == old @hunt.searches.size + 1
      and is_order_for(job.order, @hunt, job.id)
  } else {
    @hunt.searches == old @hunt.searches
  }

  claim before Outbox.post(_, _, line) { line is :request(_, _, _, _) }

  // If an end can't be written the hunt is over, so no minutes are spent until that's known.
  if @outbox is some(outbox) and outbox.has_unsaved_end() { return none }

  place = planner.next_place(@hunt, time_left, @poll) else {
    return if @under_way == 0 { :finish } else { none }
  }

  id = @hunt.request(place) else panic("the planner only chooses searches that are allowed")
  @under_way += 1

  // allow(slow-guard): it reads about 40 bytes, once for each search
  public_id: PublicId = "{@run_id}-{Int(id)}"
  order = order_for(@hunt, id)
  if edit @outbox is some(outbox) {
    outbox.post(id, :request(public_id, order.depot, order.place, order.minutes))
    changed.wake_all()
  }

  :start(Job { id, public_id, order })
}

spec fn is_order_for(order: Order, hunt: Hunt, id: SearchId) -> Bool {
  search = hunt.searches[id]
  order.depot == hunt.lost.depots[search.depot].name
    and order.place == hunt.lost.places[search.place].name
    and order.minutes == search.minutes
}

fn order_for(hunt: Hunt, id: SearchId) -> Order {
  claim is_order_for(result, hunt, id)

  search = hunt.searches[id]
  place = hunt.lost.places[search.place]
  Order {
    depot: hunt.lost.depots[search.depot].name,
    place: place.name,
    kind: place.kind,
    minutes: search.minutes,
    parcels: hunt.lost.parcel_names(hunt.sought_at(search.place)),
  }
}

fn DeskState.is_picked_up(self, id: SearchId) -> Bool { Int(id) < @hunt.carried_over }

// A search that's picked up is never requested again. A new one's depot may have refused us while
// its line was being saved.
fn DeskState.may_request(self, id: SearchId) -> Bool {
  claim if Int(id) < @hunt.carried_over { not result }

  not @is_picked_up(id) and not @hunt.refusing.has(@hunt.searches[id].depot)
}

fn DeskState.awaits_receipt(self, id: SearchId) -> Bool { @hunt.searches[id].status is :requested }

fn DeskState.is_called_off(self, id: SearchId) -> Bool { @hunt.searches[id].status.is_called_off() }

fn DeskState.note_receipt(edit self, id: SearchId, receipt: Receipt) {
  match receipt {
    :acknowledged => @hunt.acknowledge(id)
    :unknown => @hunt.withdraw(id)
    :rejected(http_status) => @hunt.reject(id, http_status)
  }

  changed.wake_all()
}

fn DeskState.mark_overdue(edit self, id: SearchId) {
  @hunt.mark_overdue(id)
  changed.wake_all()
}

// Returns how the search ended, in words.
fn DeskState.settle(
  edit self,
  id: SearchId,
  public_id: PublicId,
  take outcome: Outcome,
  reach: Reach,
) -> Text {
  claim Hunt.settle.calls.size == 1
  claim before Hunt.settle(_, settled, how) { settled == id and how == old outcome }

  // A search that may have reached its depot keeps its minutes, and without the service's word it
  // gets no end line.
  claim before Hunt.give_back(_, given) { given == id and reach is not :depot }
  claim before Outbox.post(_, _, line) {
    if reach is :depot {
      (old outcome) is not :unconfirmed | :unsent
        and line is not :end(_, :unsent | :rejected(_, false))
    }
  }

  claim every each in @giving_back {
    (old @giving_back).has(each) or (each == id and reach is not :depot)
  }

  @hunt.settle(id, outcome)
  gives_back = @hunt.searches[id].status.may_give_back() and reach is not :depot
  if gives_back { @giving_back.add(id) }
  if edit @outbox is some(outbox) {
    if end_of(outcome, @hunt.searches[id].status, gives_back) is some(end) {
      outbox.post(id, :end(public_id, end))
    }
  } else if gives_back {
    @hunt.give_back(id)
  }

  @under_way -= 1
  changed.wake_all()
  report.describe(@hunt.searches[id].status, @hunt.lost)
}

// Returns what the journal says of a search that was settled with this outcome and status. That's
// none if it may still be running, and the next run will pick it up.
fn end_of(take outcome: Outcome, status: Status, gives_back: Bool) -> End? {
  claim (result is none)
    == ((old outcome) is :unconfirmed | :unsent and not (status.may_give_back() and gives_back))
  claim (result is some(:rejected(_, false))) == (status is :rejected(_) and gives_back)
  claim (result is some(:unsent)) == (status is :unsent and gives_back)
  claim if result is some(:done(found)) { (old outcome) is :searched(names, _) and names == found }

  if status is :unsent and gives_back { return :unsent }
  if status is :rejected(http_status) and (gives_back or outcome is not :unconfirmed | :unsent) {
    return :rejected(HttpStatus(http_status), is_charged: not gives_back)
  }

  match take outcome {
    :searched(names, _) => :done(names)
    :declined => :declined
    :canceled => :canceled
    :unconfirmed | :unsent => none
  }
}

// With no journal, there's nothing to save.
fn DeskState.is_saved(self, id: SearchId) -> Bool {
  if @outbox is some(outbox) { Int(id) < outbox.saved_searches } else { true }
}

fn DeskState.is_closed(self) -> Bool { @outbox?.is_closed else false }

fn DeskState.take_batch(edit self) -> Batch? {
  if edit @outbox is some(outbox) { outbox.take_batch() } else { none }
}

// Minutes come back only once the journal says so, or the report could show fewer than it charges.
fn DeskState.note_saved(edit self, requests: Size, ends: Size) {
  claim before Hunt.give_back(_, given) { (old @giving_back).has(given) }

  edit outbox = @outbox else return
  ended = outbox.note_saved(requests, ends)
  for id in ended {
    if @giving_back.has(id) { @hunt.give_back(id) }
  }

  changed.wake_all()
}

fn DeskState.close(edit self) {
  if edit @outbox is some(outbox) { outbox.close() }
  changed.wake_all()
}

fn DeskState.snapshot(self) -> Hunt {
  if @outbox is some(outbox) { without_unsaved(@hunt, outbox.saved_searches) } else { @hunt }
}

// Searches until the deadline, until nothing more can be tried, or until a line can't be written,
// in which case it also returns why. Searches that are still running then are canceled, which can
// take a few seconds more.
pub fn run(
  past: History,
  edit file: JournalFile?,
  service: Service,
  deadline: Duration,
) -> (Hunt, io.Error?) {
  run_id = uuid.v4(Random.bytes(16)).text()
  outbox = if file is none { none } else { Outbox.new(past.hunt.searches.size) }
  under_way = past.open.size
  with Desk = DeskState { hunt: past.hunt, poll: service.poll, run_id, outbox, under_way } {
    // If the first of these fails, the second is canceled.
    _ = tasks.all(
      () => if edit file is some(open) { keep_journal(edit open) },
      () => {
        _ = tasks.within(deadline, () => run_jobs(past, service))
        Desk.close()
      },
    ) catch e {
      return (Desk.snapshot(), e)
    }

    (Desk.snapshot(), none)
  }
}

// Stands in for a run with no time, which can't cancel the open searches, since it calls nobody.
pub fn leave_open(past: History) -> Hunt {
  for (id, _) in past.open { warn_unconfirmed(order_for(past.hunt, id)) }
  past.hunt
}

// Searches go on ending after a signal, so this stops only once the outbox is closed.
fn keep_journal(edit file: JournalFile) {
  claim before Desk.note_saved(_, _) { last JournalFile.save returned _ }

  tasks.uncanceled(forever, () => {
    while changed.wait_for_item(() => Desk.take_batch()) is :ok(batch) {
      file.save(batch.lines) catch e {
        Desk.close()
        fail e
      }

      requests = batch.lines.count(line => line is :request(_, _, _, _))
      Desk.note_saved(requests, batch.lines.size - requests)
      if batch.is_last { return }
    }
  })
}

fn run_jobs(past: History, service: Service) {
  lost = past.hunt.lost
  picked_up =
    past.open.map(((id, public_id)) => { Job { id, public_id, order: order_for(past.hunt, id) } })

  // A pool hands out nothing after the deadline, and a search that's picked up must still be
  // canceled then.
  _ = tasks.all(
    () => tasks.map(picked_up, job => run_job(job, lost, service)),
    () => tasks.workers(max_tasks: tasks.unlimited, next_job, job => run_job(job, lost, service)),
  )
}

fn run_job(job: Job, lost: Manifest, service: Service) {
  claim before carry_out(started, _, _) { started == job and Desk.is_saved(job.id) returned true }

  // A line that's saved after the deadline still needs its end line.
  _ = tasks.uncanceled(forever, () => {
    changed.wait_until(() => Desk.is_saved(job.id) or Desk.is_closed())
  })

  if Desk.is_saved(job.id) { carry_out(job, lost, service) }
}

fn next_job() -> tasks.Next<Job> {
  step = changed.wait_for_item(() => Desk.next_step(tasks.deadline_left()))
  if step is :ok(:start(job)) { :ok(job) } else { :done }
}

fn carry_out(job: Job, lost: Manifest, service: Service) {
  // The job's order is placed once, and canceled only if the wait for it ends with no answer.
  claim Service.search.calls.size == 1
  claim before Service.search(_, id, order, _, _, _) { id == job.public_id and order == job.order }
  claim before Service.cancel(_, id, _, _) { id == job.public_id and Service.search returned none }

  claim before Service.search(_, _, _, _, is_sent, _) {
    if is_sent { Desk.may_request(job.id) returned true }
  }

  // Its request counts as acknowledged, unknown or rejected only if the service said so.
  claim before Desk.note_receipt(id, receipt) { id == job.id and was_earned(receipt) }

  // It's recorded as searched just if its depot said that it's done.
  claim Desk.settle.calls.size == 1
  claim before Desk.settle(id, _, outcome, _) {
    is_done = Service.search returned some(:done(_)) or Service.cancel returned some(:done(_))
    id == job.id and (outcome is :searched(_, _)) == is_done
  }

  // Its finds are the ones that the answer names.
  claim before Desk.settle(_, _, outcome, _) {
    if outcome is :searched(_, _) {
      (any Service.search(_, _, _, _, _, _) returned some(:done(finds)) {
        is_outcome_of(outcome, finds.found, lost)
      })
        or (any Service.cancel(_, _, _, _) returned some(:done(finds)) {
          is_outcome_of(outcome, finds.found, lost)
        })
    }
  }

  // Its end line has its own id.
  claim before Desk.settle(_, public_id, _, _) { public_id == job.public_id }

  // By then the search is known to be over or never to have begun, or the user has been warned.
  claim before Desk.settle(_, _, outcome, _) {
    if outcome is :unconfirmed {
      warn_unconfirmed called
    } else {
      outcome is :unsent or Service.search returned some(_) or Service.cancel returned some(_)
    }
  }

  // It counts as having reached no depot only if it's new, and every reply bears that out.
  claim before Desk.settle(_, _, _, how_far) {
    if how_far is not :depot {
      Desk.is_picked_up(job.id) returned false and was_kept_from_depot()
    }
  }

  // It counts as unsent just if it's new and no call was sent, and then it isn't canceled.
  claim before Desk.settle(_, _, outcome, _) {
    if outcome is :unsent {
      Desk.is_picked_up(job.id) returned false and was_never_sent() and Service.cancel never called
    } else {
      Desk.is_picked_up(job.id) returned true or not was_never_sent()
    }
  }

  order = job.order
  is_picked_up = Desk.is_picked_up(job.id)
  may_request = Desk.may_request(job.id)
  if may_request {
    order.log("searching {order.minutes} min for {order.parcels.join(", ")}")
  } else if is_picked_up {
    order.log("asking about search {job.public_id}")
  }

  var reach = if is_picked_up { Reach.depot } else { Reach.nowhere }
  answer = tasks.cancel_when(
    () => service.search(job.public_id, order, edit reach, may_request, receipt => {
      Desk.note_receipt(job.id, receipt)
    }),
    () => watch(job),
  )

  outcome: Outcome = match take answer {
    some(:done(finds)) => recognize(finds.found, order, lost)
    some(_) => :declined  // A search that's canceled before we ask was dropped by its depot.
    none if reach is :nowhere => :unsent
    none => cancel(job, lost, service, edit reach)
  }

  order.log(Desk.settle(job.id, job.public_id, outcome, reach))
}

// The cancellation may show that the search had already ended in another way.
fn cancel(job: Job, lost: Manifest, service: Service, edit reach: Reach) -> Outcome {
  match service.cancel(job.public_id, job.order, edit reach) {
    some(:done(finds)) => recognize(finds.found, job.order, lost)
    some(:declined) => :declined
    some(_) => :canceled
    none => {
      warn_unconfirmed(job.order)
      :unconfirmed
    }
  }
}

fn warn_unconfirmed(order: Order) {
  order.log("the cancellation wasn't confirmed, so the depot may still be searching")
}

// Returns once the search is called off. Until then a late one is kept open, since it's still
// needed.
fn watch(job: Job) {
  if not changed.wait_until(() => not Desk.awaits_receipt(job.id)) { return }

  time_allowed = 1m * job.order.minutes * patience
  if changed.wait_until(time_allowed, () => Desk.is_called_off(job.id)) { return }
  if tasks.is_canceled() { return }

  job.order.log("overdue")
  Desk.mark_overdue(job.id)
  _ = changed.wait_until(() => Desk.is_called_off(job.id))
}

spec fn is_outcome_of(outcome: Outcome, names: [Text], lost: Manifest) -> Bool {
  outcome is :searched(listed, found) and listed == names and lost.has_these_names(found, names)
}

fn recognize(take names: List<Text>, order: Order, lost: Manifest) -> Outcome {
  claim is_outcome_of(result, old names, lost)

  (found, strangers) = lost.identify(names)
  for name in strangers.first_items(max_strangers_logged) {
    order.log("{name} turned up, but isn't in the manifest")
  }

  unnamed = strangers.size - max_strangers_logged
  if unnamed > 0 {
    order.log("{unnamed} more turned up that aren't in the manifest")
  }

  :searched(names, found)
}
