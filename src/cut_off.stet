// Tells the start of a JSON object from text that's simply wrong. This module only proposes ways
// to finish the text, and the JSON parser says whether any of them works.
import json

// Some editors begin a file with this, and the parser skips it.
const byte_order_mark: [u8] = [0xef, 0xbb, 0xbf]

// What may be left of a number, or of `true`, `false` or `null`.
const word_ends: [Str] = ["", "0", "e", "ue", "rue", "se", "lse", "alse", "l", "ll", "ull"]

// What may be left of a member, after its value, its name, or the comma before it.
const member_ends: [Str] = ["", ":0", `"":0`]

// Says whether the text isn't a whole JSON object, but more text could make it one.
pub fn could_become_object(text: [u8]) -> Bool {
  if byte_order_mark.starts_with(text.trim_end()) { return true }

  // A character that's cut in two is as good as any other that isn't ASCII.
  whole_chars = text.trim_partial_char()
  start = concat([whole_chars, if whole_chars.size < text.size { "é" } else { "" }])
  open = left_open(start)
  if open.closers.first() != '}' { return false }

  closers = open.closers.reversed()
  token_ends: [Str] = match open.position {
    :outside_strings => word_ends
    :in_string => [`0000"`]  // The zeros finish any \u escape.
    :after_backslash => [`n"`]
  }

  token_ends.any(token_end => {
    member_ends.any(member_end => is_json(concat([start, token_end, member_end, closers])))
  })
}

type Position = outside_strings | in_string | after_backslash

// `closers` has the bracket that would close each object or array, from the outermost.
data Open { position: Position = :outside_strings, closers: List<u8> = [] }

fn left_open(text: [u8]) -> Open {
  var open = Open {}
  for byte in text {
    match (open.position, byte) {
      (:outside_strings, '{') => open.closers.push('}')
      (:outside_strings, '[') => open.closers.push(']')
      (:outside_strings, '}' | ']') => _ = open.closers.pop()
      (:outside_strings, '"') | (:after_backslash, _) => open.position = :in_string
      (:in_string, '\\') => open.position = :after_backslash
      (:in_string, '"') => open.position = :outside_strings
      else => {}
    }
  }

  open
}

fn is_json(text: [u8]) -> Bool {
  any_json = json.Options { allow_duplicates: true, keep_deeper_raw: true }
  _ = json.parse_with(text, any_json) catch _ { return false }
  true
}
