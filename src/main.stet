// parcel-hunt MANIFEST --service URL --deadline TIME [--journal FILE]
import cli
import client
import io
import settings
import sockets
import system
import tasks
import web
import ./dispatch
import ./history { History }
import ./hunt { Hunt }
import ./journal
import ./journal_file { Contents, JournalFile }
import ./manifest { Manifest }
import ./outbox
import ./report
import ./service { Service }

// Directs depot searches for lost parcels, and reports the finds and the best remaining leads.
data Options {
  manifest: cli.File,    // the lost parcels, the places that held them, and the depots' offers
  service: cli.Setting,  // the address of the carrier's search service
  deadline: Deadline,    // how long the hunt may last, such as 90m
  poll: Interval = 5s,   // how often to ask about each search
  leads: Size = 10,      // the most leads to list
  journal: cli.File?,    // record the searches here, and carry on from those that it has
}

type Deadline = Duration where it >= 0s, "can't be negative"
type Interval = Duration where it > 0s, "must be more than 0s"

Options is cli.Cli {
  manifest as "MANIFEST", service as "--service URL", journal as "--journal FILE"
}

const exit_all_found: u8 = 0
const exit_some_missing: u8 = 1
const exit_bad_input: u8 = 2
const exit_output_lost: u8 = 3

// The cancellations have their own time limit. One here would run out if the program were paused.
const signal_grace = forever

// Every call to the service is made for a job, so the claims of `carry_out` cover them all.
claim never uses network except [Service.search, Service.cancel]
claim never uses Service.search except [dispatch.carry_out]
claim never uses Service.cancel except [dispatch.carry_out]

// Nor is any made before the job's request line counts as saved.
claim never uses dispatch.carry_out except [dispatch.run_job]
claim never uses dispatch.Desk.note_saved except [dispatch.keep_journal]

// The claims of `carry_out` also cover every receipt, and every search's end in this run.
claim never uses dispatch.Desk.note_receipt except [dispatch.carry_out]
claim never uses dispatch.Desk.settle except [dispatch.carry_out]
claim never uses Hunt.settle except [dispatch.DeskState.settle, history.replay]

// Minutes come back in only these ways, each of which has its own claim.
claim never uses Hunt.give_back except [dispatch.DeskState.settle, dispatch.DeskState.note_saved]
claim never uses Hunt.recall except [history.replay]

// The journal's lines come from only these two, whose claims say which lines they may write.
claim never uses outbox.Outbox.post except [dispatch.DeskState.next_step, dispatch.DeskState.settle]

fn tell(message: Str) { Log.line("parcel-hunt: {system.unquoted_line(message)}") }

fn complain(exit_code: u8, message: Str) -> u8 {
  tell(message)
  exit_code
}

fn site_named_by(setting: cli.Setting) -> web.Site? {
  web.site(try settings.parse_url(setting.setting())) catch _ { none }
}

fn main() -> u8 {
  options = cli.read<Options>("parcel-hunt") catch e { return cli.report(e) }
  site = site_named_by(options.service)
    else return complain(exit_bad_input, "--service must be an http or https address")
  lost = manifest.parse(io.read_text(options.manifest.path())) catch e {
    return complain(exit_bad_input, "{e}")
  }

  var past = History { hunt: Hunt.new(lost) }, file: JournalFile? = none
  if options.journal is some(named) {
    (past, file) = load_journal(named, lost, options.deadline) catch e {
      return complain(exit_bad_input, match e {
        io.Error { reason: :busy, .. } => "{named.text()}: another hunt is using it"
        io.Error(error) => error.unquoted()
        else => "{named.text()}: {e}"
      })
    }
  }

  // A signal brings the deadline forward, so the searches are still canceled and reported.
  depots = Service { api: web.Client { site }, poll: options.poll }
  (exit_code, received) = sockets.until_signal([:int, :term, :hup], signal_grace, () => {
    hunt_and_report(past, edit file, depots, options)
  })

  if received is some(signal) { Signals.exit_with_signal(signal) }
  exit_code
}

// With no time, it only reads the file, which a hunt may be using.
fn load_journal(named: cli.File, lost: Manifest, deadline: Duration) -> (History, JournalFile?) {
  claim if deadline == 0s { journal_file.open never called }

  (file, contents): (JournalFile?, Contents) = if deadline == 0s {
    (none, journal_file.read(named.path()))
  } else {
    journal_file.open(named.path())
  }

  past = history.replay(journal.parse(contents.lines, lost), lost)
  if contents.notice is some(notice) { tell("{named.text()}: {notice}") }
  (past, file)
}

fn hunt_and_report(
  past: History,
  edit file: JournalFile?,
  depots: Service,
  options: Options,
) -> u8 {
  (hunt, write_error): (Hunt, io.Error?) = if options.deadline == 0s {
    (dispatch.leave_open(past), none)
  } else {
    // The pool is quiet because each search reports its own trouble, once.
    with Http = client.new_pool(quiet: true) {
      dispatch.run(past, edit file, depots, options.deadline)
    }
  }

  exit_code = if write_error is some(error) {
    complain(exit_output_lost, "the journal couldn't be written: {error.unquoted()}")
  } else if hunt.evidence.found_at.size == hunt.lost.parcels.size {
    exit_all_found
  } else {
    exit_some_missing
  }

  // After a signal this task is canceled, and the report is still wanted.
  tasks.uncanceled(forever, () => io.write_stdout(report.render(hunt, options.leads))) catch e {
    return complain(exit_output_lost, "the report was lost: {e}")
  }

  exit_code
}
