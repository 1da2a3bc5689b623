// The journal's file, which one hunt at a time adds to.
import io
import ./journal { Line }

// The lock is the system's, so it goes with the program, however that ends.
pub type JournalFile { log: io.Appender, bad_tail: Tail? }

// What has to be mended before a line can be added.
data Tail { whole_size: Size, lacks_newline: Bool }

// Creates the file if it's missing, and returns it with its contents, which it leaves as they are.
// Fails with `busy` if another hunt has it.
pub fn open(path: Path) -> (JournalFile, List<u8>) {
  log = io.open_appender(path, wait: 0s)
  contents = log.file.read_all()
  whole_size = journal.whole_size(contents)
  lacks_newline = whole_size > 0 and contents[whole_size - 1] != '\n'
  is_bad = lacks_newline or whole_size < contents.size
  bad_tail = if is_bad { Tail { whole_size, lacks_newline } } else { none }
  (JournalFile { log, bad_tail }, contents)
}

// Adds the lines, and returns once the whole file is safely on disk. If it fails, it removes them.
pub fn JournalFile.save(edit self, lines: [Line]) {
  claim if succeeds { @log.synced_size == @log.size }

  if not lines.is_empty() {
    @mend_tail()
    @log.add(lines.map(line => "{line.encode()}\n").join(""))
  }

  @log.sync()
}

// This is synced by itself, so that a power cut can't mix the old tail with the new lines.
fn JournalFile.mend_tail(edit self) {
  tail = @bad_tail else return
  @log.cut_to(tail.whole_size)
  if tail.lacks_newline { @log.add("\n") }
  @log.sync()
  @bad_tail = none
}
