// Writes and reads a journal's lines. It shares no code with journal.stet, so that it can check it.
import json
import server/scenarios { read_file }

pub fn request_line(id: Str, place: Str, minutes: Int = 5, depot: Str = "Leeds") -> Text {
  "\{\"id\":\"{id}\",\"depot\":\"{depot}\",\"place\":\"{place}\",\"minutes\":{minutes}}"
}

pub fn end_line(id: Str, status: Str) -> Text { "\{\"id\":\"{id}\",\"status\":\"{status}\"}" }

pub fn done_line(id: Str, found: List<Text>) -> Text {
  "\{\"id\":\"{id}\",\"status\":\"done\",\"found\":{json.encode(found)}}"
}

pub fn rejected_line(id: Str, code: Int, is_charged: Bool) -> Text {
  rest = if is_charged { "" } else { `,"charged":false` }
  "\{\"id\":\"{id}\",\"status\":\"rejected\",\"code\":{code}{rest}}"
}

pub fn both_bags_searched() -> List<Text> {
  [
    request_line("s1", "bag-1"),
    done_line("s1", ["A"]),
    request_line("s2", "bag-2"),
    done_line("s2", ["B"]),
  ]
}

// Returns the journal's lines, with its ids changed to s1, s2 and so on.
pub fn journal_lines() -> List<Text> {
  text = read_file("hunt.jsonl") else panic("there's no journal")
  expect text.is_empty() or text.ends_with("\n")
  var ids = Map<Text, Int>()
  text.lines().map(line => {
    id = json.parse(line).at("id").text()
    line.replace("\"{id}\"", "\"s{ids.get_or_insert(id, ids.size + 1)}\"")
  })
}
