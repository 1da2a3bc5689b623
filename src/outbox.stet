// The journal's lines on their way to the disk. They're saved in batches, so that hundreds of
// searches that end at the deadline don't each wait for a sync.
import ./hunt { SearchId }
import ./journal { Line }

pub type Outbox {
  lines: List<Line> = [],
  unsaved_ends: List<SearchId> = [],  // in the order of their lines
  pub readonly saved_searches: Size,  // the hunt's first searches, whose request lines are on disk
  pub readonly is_closed: Bool = false,
}

pub fn Outbox.new(saved_searches: Size) -> Outbox { Outbox { saved_searches } }

pub fn Outbox.post(edit self, id: SearchId, take line: Line) {
  if line is :end(_, _) { @unsaved_ends.push(id) }
  @lines.push(line)
}

pub fn Outbox.has_unsaved_end(self) -> Bool { not @unsaved_ends.is_empty() }

// The last batch comes once the outbox is closed, and may be empty.
pub data Batch { lines: List<Line>, is_last: Bool }

pub fn Outbox.take_batch(edit self) -> Batch? {
  if @lines.is_empty() and not @is_closed { return none }
  Batch { lines: replace(edit @lines, []), is_last: @is_closed }
}

// Returns the searches whose end lines those were.
pub fn Outbox.note_saved(edit self, requests: Size, ends: Size) -> List<SearchId> {
  @saved_searches += requests
  still_unsaved = @unsaved_ends.split_off(ends)
  replace(edit @unsaved_ends, still_unsaved)
}

pub fn Outbox.close(edit self) { @is_closed = true }
