// These tests run the real main against fake depots, on a simulated network and clock.
import json
import unix
import server/scenarios {
  CommandResult, FakeResponse, PeerRequest, Peers, peer_address, run_command, set_peer,
  start_command, wait, write_file,
}
import ./samples { small_json }

with scenarios

// ## The fake depots

data FakeSearch { order: service.Order, began: Moment, ends: Moment, canceled: Moment? = none }

shared type Depots {
  hidden: Map<Text, Text> = Map(),     // where each parcel really is
  takes: Map<Text, Duration> = Map(),  // the places that don't take the minutes requested
  declines: Set<Text> = Set(),
  searches: Map<Text, FakeSearch> = Map(),
  canceled_early: Set<Text> = Set(),  // ids whose cancellation overtook their request
}

Depots is Peers {
  fn respond(edit self, request: PeerRequest) -> FakeResponse {
    [method, "searches", id] = request.route else panic("that isn't in the protocol")
    if @canceled_early.has(id) { return FakeResponse { body: `{"status":"canceled"}` } }
    if method == "PUT" {
      @accept(
        id,
        json.decode<service.Order>(request.body) catch _ { panic("bad order") },
        request.at,
      )
    }

    edit search = @searches.get(id) else {
      if method == "DELETE" { @canceled_early.add(id) }
      return FakeResponse { status: 404 }
    }

    if method == "DELETE" and search.canceled is none and request.at < search.ends {
      search.canceled = request.at
    }

    FakeResponse { body: json.encode(@answer(search, request.at)) }
  }
}

fn Depots.accept(edit self, id: Str, order: service.Order, now: Moment) {
  if @searches.get(id) is some(earlier) {
    expect earlier.order == order
    return
  }

  duration = @takes.get(order.place) else (1m * order.minutes)
  @searches[id] = FakeSearch { order, began: now, ends: now + duration }
}

fn Depots.answer(self, search: FakeSearch, now: Moment) -> service.Answer {
  place = search.order.place
  if @declines.has(place) { return :declined }
  if search.canceled is not none { return :canceled }
  if now < search.ends { return :searching }
  :done(service.Finds { found: @hidden.keys().filter(parcel => @hidden.get(parcel) == place) })
}

fn Depots.hide(edit self, place: Str, parcels: [Str]) {
  for parcel in parcels { @hidden[parcel] = place }
}

// Lists each search with the minute in which it began, and the one in which it was canceled.
fn Depots.timeline(self) -> List<Text> {
  searches = @searches.values()
  start = searches.map(search => search.began).min() else return []
  searches
    .map(search => {
      began = "{((search.began - start).seconds() / 60).zero_pad(2)} {search.order.place}"
      canceled = search.canceled else return began
      "{began}, canceled {((canceled - start).seconds() + 30) / 60}"
    })
    .sorted()
}

with Peers = Depots {}

// ## Running the tool

fn with_depots(scene: fn()) {
  _ = peer_address("depots")  // This creates the service, so that a test can break it.
  scenarios.run(main, autostart: false, files: [("lost.json", small_json)], scene)
}

fn arguments(deadline: Str) -> Text {
  "lost.json --service {peer_address("depots")} --deadline {deadline} --poll 20s"
}

fn hunt_for(deadline: Str) -> CommandResult { run_command(arguments(deadline)) }

// Says whether the report has this line, whatever the widths of its columns.
fn has_row(run: CommandResult, row: Str) -> Bool {
  run.stdout.lines().any(line => line.words().list().join(" ") == row)
}

// ## Tests

test "searches run side by side, and the hunt ends when the last parcel is found" {
  with_depots(() => {
    Peers.hide("cage-1", ["A", "B", "C"])
    Peers.hide("bag-2", ["D"])
    started = Clock.now()
    run = hunt_for("2h")
    expect run.exit_code == 0 and run.stdout.starts_with("Found 4 of 4 parcels.\n")
    expect has_row(run, "D bag-2 Leeds") and has_row(run, "truck-1 York 20 no longer needed")

    // The truck's search outlives C's find, because D needs it.
    expect Peers.timeline() == ["00 bag-1", "00 cage-1", "00 truck-1, canceled 18", "10 bag-2"]
    expect Clock.now() - started < 20m
  })
}

test "at the deadline, unanswered searches are canceled and their places stay the best leads" {
  with_depots(() => {
    for place in ["cage-1", "bag-1", "truck-1"] { Peers.takes[place] = 24h }
    started = Clock.now()
    run = hunt_for("25m")
    expect run.exit_code == 1 and 25m <= Clock.now() - started < 25m + 6s
    expect has_row(run, "cage-1 Leeds 1.50 no answer A, B, C")
    expect Peers.timeline()
      == ["00 bag-1, canceled 25", "00 cage-1, canceled 25", "00 truck-1, canceled 25"]
  })
}

test "an overdue search frees its crew, and its late answer counts" {
  with_depots(() => {
    Peers.takes["cage-1"] = 50m
    Peers.hide("cage-1", ["A"])
    run = hunt_for("1h")
    expect has_row(run, "A cage-1 Leeds") and run.stderr.contains("Leeds: cage-1: overdue\n")
    expect Peers.timeline().last() is some(last) and last.ends_with("bag-2")
  })
}

test "a search that ends between the last poll and the deadline counts" {
  with_depots(() => {
    Peers.takes["cage-1"] = 12m + 5s
    Peers.hide("cage-1", ["A"])
    expect has_row(hunt_for("735s"), "A cage-1 Leeds")
  })
}

test "a declined search and a stranger's parcel are reported" {
  with_depots(() => {
    Peers.declines.add("cage-1")
    Peers.hide("bag-1", ["Z"])
    run = hunt_for("1h")
    expect has_row(run, "cage-1 Leeds 10 declined") and has_row(run, "Leeds 20 18 2")
    expect run.stderr.contains("York: bag-1: Z turned up, but isn't in the manifest\n")
  })
}

test "a broken service changes no score, and doesn't delay the report" {
  with_depots(() => {
    set_peer("depots", each(scenarios.PeerResponse.down, :stall, :drop, :status(500), :status(403)))
    started = Clock.now()
    run = hunt_for("30m")
    expect run.exit_code == 1 and Clock.now() - started < 30m + 6s
    expect has_row(run, "Places checked: none")
    expect has_row(run, "cage-1 Leeds 1.50 no answer A, B, C")
    expect run.stderr.contains("Leeds: cage-1: the cancellation wasn't confirmed")
  })
}

test "a signal cancels the searches, and still brings the report" {
  with_depots(() => {
    Peers.hide("bag-1", ["A", "B"])
    process = start_command(arguments("2h"))
    wait(7m)
    process.signal(each(unix.SignalKind.int, :term, :hup))
    expect process.wait_for_exit(1s) is some(code) and code > 128
    expect process.stdout().starts_with("Found 2 of 4 parcels.\n")
    expect Peers.timeline() == ["00 bag-1", "00 cage-1, canceled 7", "00 truck-1, canceled 7"]
  })
}

test "after a signal, the report doesn't wait for a service that hangs" {
  with_depots(() => {
    set_peer("depots", :stall)
    process = start_command(arguments("2h"))
    wait(1m)
    process.signal(:int)
    expect process.wait_for_exit(6s) == 130 and process.stdout().contains("Depot minutes")
  })
}

test "a report that nobody reads is an error" {
  with_depots(() => {
    process = start_command(arguments("1h"))
    process.close_output()
    expect process.wait_for_exit(2h) == 3
  })
}

test "with no time, it lists the leads and calls nobody" {
  with_depots(() => {
    run = hunt_for("0s --leads 1")
    expect has_row(run, "cage-1 Leeds 1.50 never requested A, B, C")
    expect not run.stdout.contains("0.83") and Peers.searches.is_empty()
  })
}

test "a wrong option or manifest is refused" {
  with_depots(() => {
    expect run_command("lost.json --service ftp://x --deadline 1h").exit_code == 2
    expect run_command("lost.json --service http://x --deadline 1h --poll 0s").exit_code == 2
    expect run_command("x --service http://x --deadline 1h")
      == CommandResult { exit_code: 2, stderr: "parcel-hunt: \"x\": no such file or folder\n" }

    write_file("lost.json", small_json.replace(`"name": "B"`, `"name": "A"`))
    expect hunt_for("1h")
      == CommandResult { exit_code: 2, stderr: "parcel-hunt: A is listed twice in parcels\n" }
  })
}
