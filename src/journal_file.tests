import json
import ./journal { BadLine, done, entries_in, request, requested }

fn whole_size(bytes: [u8]) -> Size { Contents.new(bytes).lines.size }

fn is_dropped(last: [u8]) -> Bool {
  whole_size(concat(["{request}\n", last])) == request.size + 1
}

test "a last line with no newline counts only if it's whole, wherever it was cut" {
  kept = each(0..(done.size + 1))
  contents = concat(["{request}\n", done.bytes[..kept]])
  is_whole = kept == done.size
  expect entries_in(contents).size == if is_whole { 2 } else { 1 }
  expect whole_size(contents) == if is_whole { contents.size } else { request.size + 1 }
  expect Contents.new(contents).notice
    == if is_whole or kept == 0 { none } else { "line 2: it was cut off, so it's left out" }
}

test "any object counts as cut off at every byte before its end" (
  members: List<(Text, json.Sample)>,
  is_indented: Bool,
) {
  compact = json.encode(json.Sample.object(members).tree())
  text = if is_indented { " \t{json.pretty(compact).replace("\n", " ")}" } else { compact }
  for kept in 3..text.size { expect is_dropped(text.bytes[..kept]) }
  expect not is_dropped(text)
}

// A slip with one of these could leave a string or a bracket open, as a cut does.
const structural = ascii_set("\"\\[]\{}\n")

type Typo = added(u8) | changed(u8) | left_out

test "a finished line is never dropped, whatever its typo" (at: u8, typo: Typo) {
  var typed = copy done.bytes
  column = Int(at) % typed.size
  if typo is not :added(_) and structural.has(typed.remove(column)) { return }
  if typo is :added(byte) | :changed(byte) {
    if structural.has(byte) { return }
    typed.insert(column, byte)
  }

  expect not is_dropped(typed)
}

test "a note that doesn't begin as an object does is never dropped" (note: Text) {
  expect not is_dropped("R{note.replace("\n", " ")}")
}

test "the zeros that a power cut leaves don't make a whole line count as cut off" {
  (tail, kept) = each(("", 0), ("\n", 1), ("\n\{", 1))
  contents = concat(["{request}{tail}", [0, 0]])
  expect entries_in(contents) == [requested()] and whole_size(contents) == request.size + kept
}

test "only the last line can have been cut off" {
  expect entries_in("{request}\n{done[..20]}\n") fails BadLine { number: 2, flaw: :wrong_form }
}
