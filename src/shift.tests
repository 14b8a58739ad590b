test "a time is written as for --skew, with or without a minus sign" {
  (text, amount) = each(
    ("90s", 90s),
    ("0", 0s),
    ("1.5s", 1500ms),
    ("1us", 1us),
    ("1h30m", 90m),
    ("1h 30m", 90m),
    ("2 days", 48h),
    ("PT5M", 5m),
  )

  expect parse("web8={text}") == Shift { clock: `"web8"`, amount }
  expect parse("web8=-{text}") == Shift { clock: `"web8"`, amount: -amount }
}

expect parse("web8=+5s") == Shift { clock: `"web8"`, amount: 5s }

test "the clock is everything before the last =" {
  (name, clock) = each(("", `""`), ("id=1", `"id=1"`), ("=", `"="`), (` A"`, `" A\""`))
  expect parse("{name}=1s") == Shift { clock, amount: 1s }
}

test "what isn't a shift" {
  expect parse(each("", "web8", "5s", "web8=5s=")) is none
  time = each("", "-", "5", "soon", " 5s", "- 5s", "--5s", "-+5s", "1ns", "99999999999999h")
  expect parse("web8={time}") is none
}
