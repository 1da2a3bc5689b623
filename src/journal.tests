import ./samples { place, small }

const request = `{"id":"s1","depot":"York","place":"bag-1","minutes":5}`
const done = `{"id":"s1","status":"done","found":["A","Zoë"]}`

fn entries_in(text: [u8]) -> List<Entry> { parse(text, small()) }

fn requested() -> Entry { :request("s1", place("bag-1")) }

test "each kind of line is written and read as README.md shows it" {
  (end, text) = each(
    (End.done(["A", "Zoë"]), done),
    (:done([]), `{"id":"s1","status":"done","found":[]}`),
    (:declined, `{"id":"s1","status":"declined"}`),
    (:canceled, `{"id":"s1","status":"canceled"}`),
    (:rejected(403, true), `{"id":"s1","status":"rejected","code":403}`),
    (:rejected(403, false), `{"id":"s1","status":"rejected","code":403,"charged":false}`),
    (:unsent, `{"id":"s1","status":"unsent"}`),
  )
  expect Line.request("s1", "York", "bag-1", 5).encode() == request
  expect Line.end("s1", end).encode() == text
  expect entries_in("{request}\n{text}\n") == [requested(), :end(0, end)]
}

test "any line reads back, and stays on one line" (line: Line) {
  expect decode(line.encode()) == line and not line.encode().has('\n')
}

test "a typed line may have spaces, any order of fields and a CR, and blank lines are skipped" {
  typed = ` { "minutes": 5, "place": "bag-1", "depot": "York", "id": "s1" } `
  expect entries_in("\n \t\r\n{typed}\r\n\n ") == [requested()]
}

test "a last line with no newline counts only if it's whole, wherever it was cut" {
  kept = each(0..(done.size + 1))
  contents = concat(["{request}\n", done.bytes[..kept]])
  is_whole = kept == done.size
  expect entries_in(contents).size == if is_whole { 2 } else { 1 }
  expect whole_size(contents) == if is_whole { contents.size } else { request.size + 1 }
  expect cut_off_line(contents) == if is_whole or kept == 0 { none } else { 2 }
}

fn is_dropped(last: [u8]) -> Bool {
  whole_size(concat(["{request}\n", last])) == request.size + 1
}

test "any object counts as cut off at every byte before its end" (
  members: List<(Text, json.Sample)>,
  is_indented: Bool,
) {
  compact = json.encode(json.Sample.object(members).tree())
  text = if is_indented { " \t{json.pretty(compact).replace("\n", " ")}" } else { compact }
  for kept in 3..text.size { expect is_dropped(text.bytes[..kept]) }
  expect not is_dropped(text)
}

// A slip with one of these could leave a string or a bracket open, as a cut does.
const structural = ascii_set("\"\\[]\{}\n")

type Typo = added(u8) | changed(u8) | left_out

test "a finished line is never dropped, whatever its typo" (at: u8, typo: Typo) {
  var typed = copy done.bytes
  column = Int(at) % typed.size
  if typo is not :added(_) and structural.has(typed.remove(column)) { return }
  if typo is :added(byte) | :changed(byte) {
    if structural.has(byte) { return }
    typed.insert(column, byte)
  }

  expect not is_dropped(typed)
}

test "a note that doesn't begin as an object does is never dropped" (note: Text) {
  expect not is_dropped("R{note.replace("\n", " ")}")
}

test "whole JSON of any other form is refused, with or without its newline" {
  wrong = each(
    `5`,
    `{}`,
    `{"id":"s2"}`,
    `{"id":"s2","depot":"York","place":"bag-1"}`,
    `{"id":"s2","depot":"York","place":"bag-1","minutes":"5"}`,
    `{"id":"s2","depot":"York","place":"bag-1","minutes":5,"by":"phone"}`,
    `{"id":"s2","depot":"York","place":"bag-1","minutes":5,"found":[]}`,
    `{"id":"s2","depot":"York","place":"bag-1","minutes":5,"status":null}`,
    `{"id":"s1","depot":"York","place":"bag-1","minutes":5,"status":"declined"}`,
    `{"id":"","depot":"York","place":"bag-1","minutes":5}`,
    `{"id":"../s2","depot":"York","place":"bag-1","minutes":5}`,
    `{"id":"é","depot":"York","place":"bag-1","minutes":5}`,
    `{"id":"s1","id":"s1","status":"declined"}`,
    `{"id":"s1","status":"searching"}`,
    `{"id":"s1","status":"done"}`,
    `{"id":"s1","status":"done","found":null}`,
    `{"id":"s1","status":"done","found":[],"code":403}`,
    `{"id":"s1","status":"declined","found":[]}`,
    `{"id":"s1","status":"canceled","code":403}`,
    `{"id":"s1","status":"rejected"}`,
    `{"id":"s1","status":"rejected","code":4030}`,
    `{"id":"s1","status":"rejected","charged":false}`,
    `{"id":"s1","status":"rejected","code":403,"charged":true}`,
    `{"id":"s1","status":"rejected","code":403,"charged":null}`,
    `{"id":"s1","status":"rejected","code":403,"charged":0}`,
    `{"id":"s1","status":"rejected","code":403,"charged":"false"}`,
    `{"id":"s1","status":"done","found":[],"charged":false}`,
    `{"id":"s1","status":"declined","charged":false}`,
    `{"id":"s1","status":"canceled","charged":false}`,
    `{"id":"s1","status":"unsent","charged":false}`,
    `{"id":"s1","status":"unsent","code":403}`,
    `{"id":"s1","status":"unsent","found":[]}`,
    `{"id":"s2","depot":"York","place":"bag-1","minutes":5,"charged":false}`,
  )
  expect entries_in("{request}\n\n{wrong}{each("", "\n")}") fails BadLine {
    number: 3,
    flaw: :wrong_form,
  }
}

test "the zeros that a power cut leaves don't make a whole line count as cut off" {
  (tail, kept) = each(("", 0), ("\n", 1), ("\n\{", 1))
  contents = concat(["{request}{tail}", [0, 0]])
  expect entries_in(contents) == [requested()] and whole_size(contents) == request.size + kept
}

test "only the last line can have been cut off" {
  expect entries_in("{request}\n{done[..20]}\n") fails BadLine { number: 2, flaw: :wrong_form }
}

test "the first line that disagrees with the manifest or an earlier line is named" {
  other = request.replace("s1", "s2")
  (line, why) = each(
    ("{request}", "s1 has already been requested"),
    (`{"id":"s1","status":"canceled"}`, "s1 has already ended"),
    (done.replace("s1", "s2"), "s2 hasn't been requested"),
    (other.replace("bag-1", "bag-9"), "bag-9 isn't in the manifest"),
    (other.replace("York", "Leeds"), "in the manifest, bag-1 takes 5 min at York"),
    (other.replace("5", "6"), "in the manifest, bag-1 takes 5 min at York"),
  )
  _ = entries_in("{request}\n{done}\n{line}\n{other}\nnonsense\n") catch e {
    expect "{e}" == "line 3: {why}"
    return
  }

  panic("it was accepted")
}
