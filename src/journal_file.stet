// The journal's file, which one hunt at a time adds to.
//
// A crash or an editor can leave its last line with no newline. If more text could make that line a
// JSON object, it was cut off: it's left out with a notice, and erased when a line is next added.
// Otherwise it's read like any other, and gets its newline then.
import io
import ./cut_off
import ./journal { Line }

// `lines` is all that's to be parsed, and `notice` tells the user of a line that was left out.
pub type Contents { pub readonly lines: List<u8>, pub readonly notice: Text?, bad_tail: Tail? }

// What has to be mended before a line can be added.
data Tail { whole_size: Size, lacks_newline: Bool }

pub fn Contents.new(take bytes: List<u8>) -> Contents {
  start = bytes.find_last('\n').map(newline => newline + 1) else 0

  // A power cut can leave a zero for the newline that was being added to a whole line, whose
  // minutes mustn't be lost.
  end = bytes.find_last_where(byte => byte != 0).map(at => at + 1) else 0
  last = bytes[start..end]
  is_cut_off = not last.trim().is_empty() and cut_off.could_become_object(last)
  notice: Text? = if is_cut_off {
    number = bytes.count(byte => byte == '\n') + 1
    "line {number}: it was cut off, so it's left out"
  } else {
    none
  }

  whole_size = if is_cut_off { start } else { end }
  lacks_newline = whole_size > start
  is_bad = lacks_newline or whole_size < bytes.size
  bad_tail = if is_bad { Tail { whole_size, lacks_newline } } else { none }
  bytes.truncate(whole_size)
  Contents { lines: bytes, notice, bad_tail }
}

// Only reads the file, which a hunt may be using. If it's missing, it counts as empty.
pub fn read(path: Path) -> Contents {
  Contents.new(io.read(path) catch io.Error { reason: :missing, .. } { [] })
}

// The lock is the system's, so it goes with the program, however that ends.
pub type JournalFile { log: io.Appender, bad_tail: Tail? }

// Creates the file if it's missing, and returns it with its contents, which it leaves as they are.
// Fails with `busy` if another hunt has it.
pub fn open(path: Path) -> (JournalFile, Contents) {
  log = io.open_appender(path, wait: 0s)
  contents = Contents.new(log.file.read_all())
  (JournalFile { log, bad_tail: contents.bad_tail }, contents)
}

// Adds the lines, and returns once the whole file is safely on disk. If it fails, it removes them.
pub fn JournalFile.save(edit self, lines: [Line]) {
  claim if succeeds { @log.synced_size == @log.size }

  if not lines.is_empty() {
    @mend_tail()
    @log.add(lines.map(line => "{line.encode()}\n").join(""))
  }

  @log.sync()
}

// This is synced by itself, so that a power cut can't mix the old tail with the new lines.
fn JournalFile.mend_tail(edit self) {
  tail = @bad_tail else return
  @log.cut_to(tail.whole_size)
  if tail.lacks_newline { @log.add("\n") }
  @log.sync()
  @bad_tail = none
}
