// Sets up a hunt, runs the command, and reads what it prints.
import server/scenarios {
  CommandResult, Peers, main_host, peer_address, read_file, run_command, start_command, wait,
  write_file,
}
import ../samples { draft }
import ./depots { Depots }

with Peers = Depots {}

// ## Setting up

pub const one_bag: [Str] = ["Leeds bag-1 5 A"]
pub const two_bags: [Str] = ["Leeds bag-1 5 A", "Leeds bag-2 5 B"]

pub const four_bags: [Str] = [
  "Leeds bag-1 5 A", "Leeds bag-2 5 B", "York bag-3 5 C", "York bag-4 5 D",
]

pub const two_quick_bags: [Str] = ["Leeds bag-1 1 A", "Leeds bag-2 1 B"]

// Writes the manifest, and hides each parcel in the first place that held it.
pub fn set_up(places: [Str], offer: Int, crews: Int = 1) {
  lost = draft(offer, places, crews)
  write_file("lost.json", lost.json())
  for parcel in lost.parcels { Peers.hide(parcel.held_by[0], [parcel.name]) }
}

// ## Running

pub fn arguments(deadline: Str, poll: Str = "20s") -> Text {
  "lost.json --service {peer_address("depots")} --deadline {deadline} --poll {poll}"
}

pub fn hunt_for(deadline: Str) -> CommandResult { run_command(arguments(deadline)) }

pub fn carry_on(deadline: Str = "1h") -> CommandResult {
  hunt_for("{deadline} --journal hunt.jsonl")
}

pub fn start_with_journal() -> scenarios.HostProcess {
  start_command(arguments("1h --journal hunt.jsonl"))
}

// Runs a hunt that has to call nobody, and leave its journal as it was.
pub fn run_idle(lost: Str, lines: List<Text>, deadline: Str, tail: Str = "\n") -> CommandResult {
  write_file("lost.json", lost)
  contents = lines.join("\n") + tail
  write_file("hunt.jsonl", contents)
  run = carry_on(deadline)
  expect Peers.calls.is_empty() and read_file("hunt.jsonl") == contents
  run
}

pub fn result_within(time: Duration, process: scenarios.HostProcess) -> CommandResult {
  exit_code = process.wait_for_exit(time) else panic("the report is late")
  CommandResult { exit_code, stdout: process.stdout(), stderr: process.stderr() }
}

pub fn press_ctrl_c(process: scenarios.HostProcess) -> CommandResult {
  process.signal(:int)
  result_within(5s, process)
}

pub fn interrupt_after(time: Duration) -> CommandResult {
  process = start_with_journal()
  wait(time)
  press_ctrl_c(process)
}

pub fn cut_the_power() {
  main_host().power_loss()
  main_host().start()
}

// ## Reading the output

pub const warning = "Leeds: bag-1: the cancellation wasn't confirmed"

// Says whether the report has this line, whatever the widths of its columns.
pub fn has_row(run: CommandResult, row: Str) -> Bool {
  run.stdout.lines().any(line => line.words().list().join(" ") == row)
}

// Returns the words of each row in one of the report's tables.
pub fn rows_under(run: CommandResult, title: Str) -> List<List<Text>> {
  table = run.stdout.split_text("\n\n").first_where(part => part.starts_with(title))
    else panic("the report has no such section")
  lines = table.lines()
  lines[min(2, lines.size)..].map(line => line.words().map(word => "{word}"))
}

pub fn places_checked(run: CommandResult) -> List<Text> {
  rows_under(run, "Places checked").map(row => row[0])
}

pub fn results(run: CommandResult) -> List<Text> {
  rows_under(run, "Places checked").map(row => "{row[0]}: {row[3..].join(" ")}")
}

// ## What generated scenes draw

pub type Percent = Int where 0 <= it <= 60
pub type HuntMinutes = Int where 5 <= it <= 45
pub type Seconds = Int where 0 <= it <= 1200
pub type NameRow = Int where 0 <= it < 8  // The last two aren't in the manifest.
