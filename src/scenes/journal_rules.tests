// Checks a journal against the run that left it, and against what the fake depots saw.
import json
import server/scenarios { CommandResult, Peers, read_file, write_file }
import ../manifest { Manifest }
import ../samples { Sketch }
import ./depots { Call, Depots, FakeRequest }
import ./lines { end_line, journal_lines }
import ./runs { carry_on, has_row, rows_under, warning }

with Peers = Depots {}

// This counts every request that the service heard and didn't turn away, whether or not a depot
// began the search.
pub fn check_requests_are_journaled(lost: Manifest) {
  contents = scenarios.read_file_bytes("hunt.jsonl") else []
  for id, _ in Peers.requests { expect contents.contains("\"id\":\"{id}\",\"depot\"") }
  for depot in lost.depots {
    requests = Peers.requests.values().filter(request => request.order.depot == depot.name)
    expect requests.sum(request => request.charge()) <= depot.offered_minutes
  }
}

// Whatever the run left can be read, and gives the finds, scores and minutes that it reported.
pub fn check_journal_matches(run: CommandResult) {
  look = carry_on("0s")
  expect look.exit_code is 0 | 1
  if not run.stdout.contains("Depot minutes") or run.stderr.contains("couldn't be written") {
    return
  }

  for title in ["Parcels found", "Places checked", "Still missing", "Depot minutes"] {
    expect rows_under(look, title) == rows_under(run, title)
  }

  for title in ["Searches that weren't finished", "Best remaining leads"] {
    expect rows_under(look, title).map(row => row[..3].join(" "))
      == rows_under(run, title).map(row => row[..3].join(" "))
  }
}

// The journal still opens with each offer lowered to what the run showed as requested.
pub fn check_offers_can_be_lowered(sketch: Sketch, run: CommandResult) {
  var lowered = copy sketch
  for depot, row in rows_under(run, "Depot minutes") {
    lowered.depots[depot].0 = row[2].to_int() else panic("it's a number")
  }

  write_file("lost.json", lowered.json())
  look = carry_on("0s")
  expect look.exit_code is 0 | 1 and rows_under(look, "Depot minutes").all(row => row[3] == "0")
  write_file("lost.json", sketch.json())
}

pub fn check_only_sent_requests_are_charged(run: CommandResult) {
  lines = (read_file("hunt.jsonl") else panic("it has a journal")).lines()
  unfinished = rows_under(run, "Searches that weren't finished").map(row => row.join(" "))
  for line in lines.filter(line => line.contains(`"depot"`)) {
    fields = json.parse(line)
    (id, depot, place) =
      (fields.at("id").text(), fields.at("depot").text(), fields.at("place").text())
    is_unsent = not Peers.requests.has(id)
    expect lines.has(end_line(id, "unsent")) == is_unsent
    expect unfinished.has("{place} {depot} 0 not sent") == is_unsent
    if is_unsent {
      expect Peers.methods_for(id).is_empty()
      expect not run.stderr.contains("{place}: the cancellation")
    }
  }

  for row in rows_under(run, "Depot minutes") {
    requests = Peers.requests.values().filter(request => request.order.depot == row[0])
    expect row[2] == "{requests.sum(request => request.charge())}"
  }
}

// bag-1's search is charged and left open for just as long as its depot may be working on it.
pub fn check_search_is_accounted_for(run: CommandResult) {
  request = Peers.first_request_for("bag-1")
  is_turned_away = request.rejection() is not none and not request.may_have_reached_depot()
  expect has_row(run, if is_turned_away { "Leeds 5 0 5" } else { "Leeds 5 5 0" })

  is_over = request.calls.last() is some(last) and last.tells_of_an_end()
  expect journal_lines().size == if is_over or is_turned_away { 2 } else { 1 }
  expect run.stderr.contains(warning) == not is_over
  expect has_row(run, "A bag-1 Leeds") == request.calls.any(call => call.answer is some(:done(_)))
  check_journal_matches(run)
}

fn Call.tells_of_an_end(self) -> Bool {
  @answer is some(:done(_) | :declined | :canceled) or (@method != "PUT" and @status == 404)
}

// The service passed on a try of it, for all that we know, or said that a depot had it.
fn FakeRequest.may_have_reached_depot(self) -> Bool {
  @calls.any(call => {
    (call.method == "PUT" and call.status is not 400..=499)
      or call.answer is some(:searching | :done(_) | :declined)
  })
}
