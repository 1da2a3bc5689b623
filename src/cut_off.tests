test "an object can be cut in any kind of token" {
  text = `{ "a\"\u00e9\ud83d\udce6é€📦": [true, false, null, -1.5e+10, {}, [], "]}\\"], "a": 0 }`
  whole = concat([byte_order_mark[..each(0, 3)], text])
  for kept in 1..whole.size { expect could_become_object(whole[..kept]) }
  expect not could_become_object(whole)
}

test "nesting has no limit" { expect could_become_object(`{"a":` + "[".repeat(20_000)) }

test "no more text can mend these" {
  expect not could_become_object(
    each(
      `5`,
      `tru`,
      `"note`,
      `["A"`,
      `[{"id"`,
      `{id`,
      `{,`,
      `{"a" "b`,
      `{"a":1,,`,
      `{"a":1 2`,
      `{"a":01`,
      `{"a":1.e`,
      `{"a":fx`,
      `{"a":fa `,
      `{"a":["A",]`,
      `{"a":["A"}`,
      `{"a":"\x`,
      `{"a":"\u0g`,
      `{"a":1}}`,
      `{"a":1}{`,
      "\{\"a\":\"\t",
    )
  )
}

test "nor can it mend bad UTF-8, or half a character outside a string" {
  (text, bytes): (Str, List<u8>) = each(
    (`{"a":"`, [0xff]),
    (`{"a":"`, [0xc0]),
    (`{"a":"`, [0xed, 0xa0]),
    (`{"a":"`, [0xc3, 'a']),
    (`{"a":"\`, [0xc3]),
    (`{"a":`, [0xc3]),
    ("", [0xc3]),
  )
  expect not could_become_object(concat([text, bytes]))
}
