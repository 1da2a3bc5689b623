// The journal as a file: opening it, adding to it, and what becomes of its last line.
import server/scenarios { CommandResult, Peers, read_file, set_disk_fault, wait, write_file }
import ../main { with_depots }
import ../samples { bag_and_truck, leeds_and_york, manifest_json, two_bags_and_a_truck }
import ./depots { Conduct, Depots }
import ./lines { both_bags_searched, done_line, end_line, journal_lines, request_line }
import ./runs {
  carry_on, has_row, hunt_for, one_bag, result_within, run_idle, set_up, start_with_journal,
  two_bags, warning,
}

with scenarios
with Peers = Depots {}

// ## Opening it

test "a second hunt is kept out, a look is let in, and neither disturbs the first" {
  with_depots(() => {
    set_up(two_bags, offer: 10)
    first = start_with_journal()
    wait(1s)
    stderr = "parcel-hunt: hunt.jsonl: another hunt is using it\n"
    expect carry_on() == CommandResult { exit_code: 2, stderr }
    look = carry_on("0s")
    expect has_row(look, "bag-1 Leeds 5 no answer") and has_row(look, "Leeds 10 5 5")
    expect Peers.calls.size == 1
    expect first.wait_for_exit(1h) == 0 and journal_lines() == both_bags_searched()
  })
}

test "with no time, a missing journal counts as empty and isn't created" {
  with_depots(() => {
    expect carry_on("0s") == hunt_for("0s") and read_file("hunt.jsonl") is none
  })
}

test "a journal that can't be opened is refused" {
  with_depots(() => {
    write_file("folder/file", "")
    (deadline, path) = each(("1h", "folder"), ("0s", "folder"), ("1h", "nowhere/hunt.jsonl"))
    run = hunt_for("{deadline} --journal {path}")
    expect run.exit_code == 2 and run.stdout == "" and run.stderr.contains(path)
    expect Peers.calls.is_empty()
  })
}

// ## Adding lines

test "each end has its line, with the depot's whole list" {
  with_depots(() => {
    write_file("lost.json", manifest_json(offer: 5, one_bag))
    Peers.reports["bag-1"] = ["Z", "A", "A"]
    conduct = each(Conduct.on_time, :declines, :abandons, :silent)
    if conduct is :declines { Peers.declines.add("bag-1") }
    if conduct is :abandons { Peers.abandons.add("bag-1") }
    if conduct is :silent { Peers.takes["bag-1"] = 24h }
    first = carry_on("6m")
    end = match conduct {
      :on_time => done_line("s1", ["Z", "A", "A"])
      :silent => end_line("s1", "canceled")
      else => end_line("s1", "declined")
    }

    expect journal_lines() == [request_line("s1", "bag-1"), end]
    expect carry_on().stdout == first.stdout
  })
}

test "a search whose request line can't be saved isn't sent or charged" {
  with_depots(() => {
    set_up(two_bags, offer: 10, crews: each(1, 2))
    write_file("hunt.jsonl", "")
    set_disk_fault(each(scenarios.DiskFault.full, :error))
    run = carry_on()
    expect run.exit_code == 3 and run.stderr.contains("the journal couldn't be written: hunt.jsonl")
    expect Peers.calls.is_empty() and has_row(run, "Leeds 10 0 10")
    expect has_row(run, "bag-1 Leeds 0.50 never requested A") and journal_lines().is_empty()
  })
}

test "a line that can't be written ends the hunt at once, and cancels the other searches" {
  with_depots(() => {
    set_up(two_bags, offer: 10, crews: 2)
    Peers.takes["bag-2"] = 24h
    process = start_with_journal()
    wait(1m)
    set_disk_fault(:full)
    run = result_within(5m, process)
    expect run.exit_code == 3 and run.stdout.starts_with("Found 1 of 2")
    expect Peers.timeline() == ["00 bag-1", "00 bag-2, canceled 5"]
  })
}

test "an end that can't be written stops the hunt, and the next run picks that search up" {
  with_depots(() => {
    set_up(two_bags, offer: 10)
    process = start_with_journal()
    wait(1s)
    set_disk_fault(:full)
    first = result_within(6m, process)
    expect first.exit_code == 3 and Peers.timeline() == ["00 bag-1"]
    expect has_row(first, "A bag-1 Leeds") and has_row(first, "Leeds 10 5 5")

    set_disk_fault(:ok)
    run = carry_on()
    expect run.exit_code == 0 and has_row(run, "Leeds 10 10 0")
    expect journal_lines() == both_bags_searched()
  })
}

test "a line that's typed in during a hunt is kept, and ends the hunt before it spends more" {
  with_depots(() => {
    set_up(two_bags, offer: 10)
    process = start_with_journal()
    wait(1s)
    so_far = read_file("hunt.jsonl") else panic("it has a request line")
    edited = "{so_far}{request_line("phone-1", "bag-2")}\n"
    write_file("hunt.jsonl", edited)
    expect process.wait_for_exit(6m) == 3 and Peers.timeline() == ["00 bag-1"]
    expect read_file("hunt.jsonl") == edited
  })
}

// ## A last line with no newline

fn cut_off_notice(number: Int) -> Text {
  "parcel-hunt: hunt.jsonl: line {number}: it was cut off, so it's left out\n"
}

test "a new line follows the last whole one, on a line of its own" {
  with_depots(() => {
    set_up(two_bags, offer: 10)
    tail = each("", "\n", "\n\{\"id\":\"s2\",\"dep", "{Char(u8(0))}")
    write_file("hunt.jsonl", "{request_line("s1", "bag-1")}\n{done_line("s1", ["A"])}{tail}")
    run = carry_on()
    expect run.exit_code == 0 and journal_lines() == both_bags_searched()
    expect run.stderr.contains("cut off") == tail.contains("dep")
  })
}

test "a search that was typed in counts, even with no newline" {
  with_depots(() => {
    lines: List<Text> = [
      request_line("s1", "bag-1"),
      done_line("s1", ["A"]),
      "",
      request_line("phone-1", "truck-1", 20),
      done_line("phone-1", ["B"]),
    ]
    stdout = """
      Found 2 of 2 parcels.

      Parcels found
        parcel  place    depot
        A       bag-1    Leeds
        B       truck-1  Leeds

      Places checked
        place    depot  minutes  result
        bag-1    Leeds        5  found A
        truck-1  Leeds       20  found B

      Searches that weren't finished: none

      Best remaining leads: none

      Still missing: none

      Depot minutes
        depot  offered  requested  left
        Leeds       25         25     0

      """
    expect run_idle(bag_and_truck(offer: 25), lines, "2h", tail: "") == CommandResult { stdout }
  })
}

test "a typed journal may have a byte order mark and CRLF, and zeros for its last newline" {
  with_depots(() => {
    lost = manifest_json(offer: 10, two_bags)
    typed = `{ "minutes": 5, "place": "bag-1", "depot": "Leeds", "id": "phone-1" }`
    lines: List<Text> = [
      "\u{feff}{typed}\r",
      "{end_line("phone-1", "declined")}\r",
      "{request_line("phone-2", "bag-2")}\r",
      done_line("phone-2", ["B"]),
    ]
    stdout = """
      Found 1 of 2 parcels.

      Parcels found
        parcel  place  depot
        B       bag-2  Leeds

      Places checked
        place  depot  minutes  result
        bag-2  Leeds        5  found B

      Searches that weren't finished
        place  depot  minutes  reason
        bag-1  Leeds        5  declined

      Best remaining leads: none

      Still missing
        parcel  held by
        A       bag-1

      Depot minutes
        depot  offered  requested  left
        Leeds       10         10     0

      """
    expect run_idle(lost, lines, "0s --leads 0", tail: "{Char(u8(0))}".repeat(2))
      == CommandResult { exit_code: 1, stdout }
  })
}

test "a mistyped last line is refused and kept, and so is a note that's named as the journal" {
  with_depots(() => {
    lines: List<Text> = each(
      [request_line("s1", "bag-1"), `{"id":"s1","status":"done","found":["A",]}`],
      ["Ring Leeds about bag-1"],
    )
    stderr = "parcel-hunt: hunt.jsonl: line {lines.size}: it isn't a search's request or end\n"
    expect run_idle(leeds_and_york(each(10, 0), 20), lines, each("0s", "2h"), tail: "")
      == CommandResult { exit_code: 2, stderr }
  })
}

test "with no time, a search whose end was cut off has no answer, and may still be running" {
  with_depots(() => {
    lines: List<Text> = [
      request_line("s1", "bag-2"),
      done_line("s1", []),
      request_line("s2", "bag-1"),
    ]
    stdout = """
      Found 0 of 3 parcels.

      Parcels found: none

      Places checked
        place  depot  minutes  result
        bag-2  Leeds        5  found nothing

      Searches that weren't finished
        place  depot  minutes  reason
        bag-1  Leeds        5  no answer

      Best remaining leads
        place    depot  score  last search      could hold
        truck-1  York    1.71  never requested  A, B, C
        bag-1    Leeds   0.67  no answer        A, B
        bag-2    Leeds   0.06  found nothing    C

      Still missing
        parcel  held by
        A       bag-1, truck-1
        B       bag-1, truck-1
        C       bag-2, truck-1

      Depot minutes
        depot  offered  requested  left
        Leeds       30         10    20
        York        20          0    20

      """
    stderr = "{cut_off_notice(4)}{warning}, so the depot may still be searching\n"
    cut_off = `{"id":"s2","status":"done","found":["A"`
    expect run_idle(two_bags_and_a_truck(), lines, "0s", tail: "\n{cut_off}")
      == CommandResult { exit_code: 1, stdout, stderr }
  })
}

test "a line that's cut off in a name with braces is left out, and the user is told" {
  with_depots(() => {
    lines: List<Text> = [
      request_line("s1", "bag-1"),
      `{"id":"s1","status":"done","found":["A","box {7}`,
    ]
    stdout = """
      Found 0 of 2 parcels.

      Parcels found: none

      Places checked: none

      Searches that weren't finished
        place  depot  minutes  reason
        bag-1  Leeds        5  no answer

      Best remaining leads
        place    depot  score  last search      could hold
        truck-1  York    1.00  never requested  A, B
        bag-1    Leeds   0.25  no answer        A
        bag-2    Leeds   0.25  never requested  B

      Still missing
        parcel  held by
        A       bag-1, truck-1
        B       bag-2, truck-1

      Depot minutes
        depot  offered  requested  left
        Leeds       10          5     5
        York        20          0    20

      """
    run = run_idle(leeds_and_york(10, 20), lines, "0s", tail: "")
    expect run.exit_code == 1 and run.stdout == stdout and run.stderr.starts_with(cut_off_notice(2))
  })
}

test "a line that's cut off in a word is left out, once the zeros after it are dropped" {
  with_depots(() => {
    lines: List<Text> = [
      request_line("s1", "truck-1", 20, "York"),
      "",
      `{"id":"s1","status":"rejected","code":403,"charged":fa`,
    ]
    stdout = """
      Found 0 of 2 parcels.

      Parcels found: none

      Places checked: none

      Searches that weren't finished
        place    depot  minutes  reason
        truck-1  York        20  no answer

      Best remaining leads
        place    depot  score  last search      could hold
        truck-1  York    1.00  no answer        A, B
        bag-1    Leeds   0.25  never requested  A
        bag-2    Leeds   0.25  never requested  B

      Still missing
        parcel  held by
        A       bag-1, truck-1
        B       bag-2, truck-1

      Depot minutes
        depot  offered  requested  left
        Leeds       10          0    10
        York        20         20     0

      """
    run = run_idle(leeds_and_york(10, 20), lines, "0s", tail: "{Char(u8(0))}".repeat(3))
    expect run.exit_code == 1 and run.stdout == stdout and run.stderr.starts_with(cut_off_notice(3))
  })
}
