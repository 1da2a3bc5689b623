import ./journal_file { Contents }
import ./samples { place, small }

pub const request = `{"id":"s1","depot":"York","place":"bag-1","minutes":5}`
pub const done = `{"id":"s1","status":"done","found":["A","Zoë"]}`

pub fn entries_in(text: [u8]) -> List<Entry> { parse(Contents.new(text).lines, small()) }

pub fn requested() -> Entry { :request("s1", place("bag-1")) }

test "each kind of line is written and read as README.md shows it" {
  (end, text) = each(
    (End.done(["A", "Zoë"]), done),
    (:done([]), `{"id":"s1","status":"done","found":[]}`),
    (:declined, `{"id":"s1","status":"declined"}`),
    (:canceled, `{"id":"s1","status":"canceled"}`),
    (:rejected(403, true), `{"id":"s1","status":"rejected","code":403}`),
    (:rejected(403, false), `{"id":"s1","status":"rejected","code":403,"charged":false}`),
    (:unsent, `{"id":"s1","status":"unsent"}`),
  )
  expect Line.request("s1", "York", "bag-1", 5).encode() == request
  expect Line.end("s1", end).encode() == text
  expect entries_in("{request}\n{text}\n") == [requested(), :end(0, end)]
}

test "any line reads back, and stays on one line" (line: Line) {
  expect decode(line.encode()) == line and not line.encode().has('\n')
}

test "a typed line may have spaces, any order of fields and a CR, and blank lines are skipped" {
  typed = ` { "minutes": 5, "place": "bag-1", "depot": "York", "id": "s1" } `
  expect entries_in("\n \t\r\n{typed}\r\n\n ") == [requested()]
}

test "whole JSON of any other form is refused, with or without its newline" {
  wrong = each(
    `5`,
    `{}`,
    `{"id":"s2"}`,
    `{"id":"s2","depot":"York","place":"bag-1"}`,
    `{"id":"s2","depot":"York","place":"bag-1","minutes":"5"}`,
    `{"id":"s2","depot":"York","place":"bag-1","minutes":5,"by":"phone"}`,
    `{"id":"s2","depot":"York","place":"bag-1","minutes":5,"found":[]}`,
    `{"id":"s2","depot":"York","place":"bag-1","minutes":5,"status":null}`,
    `{"id":"s1","depot":"York","place":"bag-1","minutes":5,"status":"declined"}`,
    `{"id":"","depot":"York","place":"bag-1","minutes":5}`,
    `{"id":"../s2","depot":"York","place":"bag-1","minutes":5}`,
    `{"id":"é","depot":"York","place":"bag-1","minutes":5}`,
    `{"id":"s1","id":"s1","status":"declined"}`,
    `{"id":"s1","status":"searching"}`,
    `{"id":"s1","status":"done"}`,
    `{"id":"s1","status":"done","found":null}`,
    `{"id":"s1","status":"done","found":[],"code":403}`,
    `{"id":"s1","status":"declined","found":[]}`,
    `{"id":"s1","status":"canceled","code":403}`,
    `{"id":"s1","status":"rejected"}`,
    `{"id":"s1","status":"rejected","code":4030}`,
    `{"id":"s1","status":"rejected","charged":false}`,
    `{"id":"s1","status":"rejected","code":403,"charged":true}`,
    `{"id":"s1","status":"rejected","code":403,"charged":null}`,
    `{"id":"s1","status":"rejected","code":403,"charged":0}`,
    `{"id":"s1","status":"rejected","code":403,"charged":"false"}`,
    `{"id":"s1","status":"done","found":[],"charged":false}`,
    `{"id":"s1","status":"declined","charged":false}`,
    `{"id":"s1","status":"canceled","charged":false}`,
    `{"id":"s1","status":"unsent","charged":false}`,
    `{"id":"s1","status":"unsent","code":403}`,
    `{"id":"s1","status":"unsent","found":[]}`,
    `{"id":"s2","depot":"York","place":"bag-1","minutes":5,"charged":false}`,
  )
  expect entries_in("{request}\n\n{wrong}{each("", "\n")}") fails BadLine {
    number: 3,
    flaw: :wrong_form,
  }
}

test "the first line that disagrees with the manifest or an earlier line is named" {
  other = request.replace("s1", "s2")
  (line, why) = each(
    ("{request}", "s1 has already been requested"),
    (`{"id":"s1","status":"canceled"}`, "s1 has already ended"),
    (done.replace("s1", "s2"), "s2 hasn't been requested"),
    (other.replace("bag-1", "bag-9"), "bag-9 isn't in the manifest"),
    (other.replace("York", "Leeds"), "in the manifest, bag-1 takes 5 min at York"),
    (other.replace("5", "6"), "in the manifest, bag-1 takes 5 min at York"),
  )
  _ = entries_in("{request}\n{done}\n{line}\n{other}\nnonsense\n") catch e {
    expect "{e}" == "line 3: {why}"
    return
  }

  panic("it was accepted")
}
