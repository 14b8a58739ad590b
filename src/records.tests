test "a skipped line's record has its number, its reason and its text" {
  expect skipped_line(2, `it has no "user"`, `{"time":11}`)
    == `{"line":2,"reason":"it has no \"user\"","text":"{\"time\":11}"}` + "\n"
}

test "bytes that aren't UTF-8 become U+FFFD, and the text around them is kept" {
  line = concat([" Jos", [0xe9], " é", [0xff, 0xfe], "\t\r", [0xe2, 0x82]])
  expect json.parse(skipped_line(1, "", line)).at("text").text()
    == " Jos\u{fffd} é\u{fffd}\u{fffd}\t\r\u{fffd}"
}

test "any text comes back from its record, which is one line" (reason: Text, line: Text) {
  record = skipped_line(1, reason, line)
  expect record.find('\n') == record.size - 1
  document = json.parse(record)
  expect document.at("reason").text() == reason and document.at("text").text() == line
}
