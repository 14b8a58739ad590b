fn plain_format() -> LogFormat {
  LogFormat {
    user_field: "user",
    time_field: "time",
    epoch_unit: :seconds,
    start: condition.parse(`event = "login"`),
    end: condition.parse(`event = "logout"`),
  }
}

fn read(line: Str) -> Event { plain_format().read(1, line) }

test "an event keeps all of its fields, and its numbers' spelling" {
  logged = `{"time":"1970-01-01T01:00:05+01:00","user":"ann","event":"login","price":1.50}`
  expect read(logged) == Event {
    line: 1,
    time: Moment.from_seconds(5),
    user: User("ann"),
    is_start: true,
    json: logged,
  }

  expect read(`{"time":5,"user":"ann","event":"logout"}`)
    is Event { is_start: false, is_end: true, .. }
}

test "a number is a time in the chosen unit" {
  expect read(`{"time":1.5,"user":"ann"}`).time == Moment.from_ms(1500)
  in_ms = LogFormat { ..plain_format(), epoch_unit: :milliseconds }
  expect in_ms.read(1, `{"time":1500,"user":"ann"}`).time == Moment.from_ms(1500)

  // As from a float, with more places than a Moment has.
  expect in_ms.read(1, `{"time":1799312400123.4568,"user":"ann"}`).time.micros() == 1799312400123456
}

test "every unit and spelling gives the same time" {
  expected = Moment.from_ms(1_799_312_400_500)
  expect epoch_time(each("1799312400.5", "1.7993124005E+9"), :seconds) == expected
  expect epoch_time(each("1799312400500", "17993124005000e-1"), :milliseconds) == expected
  expect epoch_time("1799312400500000", :microseconds) == expected
  expect epoch_time("1799312400500000999", :nanoseconds) == expected
  expect epoch_time("-1500", :milliseconds) == Moment.from_ms(-1500)
}

test "the smallest and largest times" {
  expect epoch_time(each("0", "-0.0", "0e99", "1e-7", "1e-99999999999999999999"), :seconds)
    == Moment.epoch()
  expect epoch_time("253402300799.999999", :seconds) == time.parse("9999-12-31T23:59:59.999999Z")
  expect epoch_time(each("253402300800", "-62167219201", "1e99999999999999999999"), :seconds)
    is none
}

fn logged_at(text: Str) -> Text { "\{\"user\":\"ann\",\"time\":\"{text}\"}" }

type Year = Int where 1 <= it <= 9998
type OffsetMinutes = Int where -1439 <= it <= 1439

test "in any zone, the seconds around a leap second stay in order" (
  year: Year,
  is_june: Bool,
  offset: OffsetMinutes,
  digits: u32,
) {
  last_minute = time.parse("{year.zero_pad(4)}-{if is_june { "06-30" } else { "12-31" }}T23:59:00Z")
    else panic("not a time")
  sign = if offset < 0 { "-" } else { "+" }
  (hours, minutes) = ((offset.abs() / 60).zero_pad(2), (offset.abs() % 60).zero_pad(2))
  zone = each("{sign}{hours}:{minutes}", "{sign}{hours}{minutes}")
  drawn = ".{(Int(digits) % 1_000_000).zero_pad(6)}"
  for (fraction, micros) in [
    ("", 0),
    (drawn[..], Int(digits) % 1_000_000),
    (".9999999999", 999_999),
  ] {
    part = 1us * micros
    for (minute, second, expected) in [
      (last_minute, "59", last_minute + 59s + part),
      (last_minute, "60", last_minute + 1m - 1us),
      (last_minute + 1m, "00", last_minute + 1m + part),
    ] {
      local = "{minute + 1m * offset}"
      text = "{local.first_bytes("2016-12-31T23:59:".size)}{second}{fraction}{zone}"
      expect (text, read(logged_at(text)).time) == (text, expected)
    }
  }
}

test "a leap second may be spelled as any other time, and counts in the years 0 to 9999" {
  for (text, expected) in [
    ("2016-12-31 23:59:60z", "2016-12-31T23:59:59.999999Z"),
    ("2017-01-01t00:59:60.60+01", "2016-12-31T23:59:59.999999Z"),
    ("1969-12-31T23:59:60.5Z", "1969-12-31T23:59:59.999999Z"),
    ("9999-12-31T23:59:60Z", "9999-12-31T23:59:59.999999Z"),
  ] {
    expect (text, "{read(logged_at(text)).time}") == (text, expected)
  }

  expect read(logged_at("0000-01-01T00:59:60+01:00")) fails NotEvent.bad_time
}

test "a 60th second isn't a time where no leap second can be" {
  expect read(
    logged_at(
      each(
        "2016-12-31T12:00:60Z",
        "2016-12-30T23:59:60Z",
        "2016-12-31T23:59:60+05:30",
        "2016-12-31T23:59:61Z",
        "2016-12-31T23:59:60",
        "2016-12-31T23:59:60.Z",
        "2016-12-31T23:59:6é",
      )
    )
  ) fails NotEvent.bad_time
}

test "a condition reads a leap second as the second after it" {
  format = LogFormat { ..plain_format(), start: condition.parse("time = 2017-01-01T00:00:00.7Z") }
  expect format.read(1, logged_at("2016-12-31T23:59:60.7Z")).is_start
}

test "milliseconds aren't mistaken for seconds" {
  expect read(`{"time":1799312400000,"user":"ann"}`) fails NotEvent.bad_time
}

test "a user may be a number" { expect read(`{"time":0,"user":42}`).user == User("42") }

test "a user is read without its escapes, and otherwise as it's spelled" {
  users = [`"\u0061"`, `"A"`, `" a"`, "42.50", `"042"`, "18446744073709551617", `"\ud800"`]
  expect users.map(user => read(`{"time":0,"user":` + user + "}").user.json)
    == [`"a"`, `"A"`, `" a"`, `"42.50"`, `"042"`, `"18446744073709551617"`, `"\ud800"`]
}

fn user_of(id: Str) -> User { read(`{"time":0,"user":` + id + "}").user }

// Ways to write `digits` times 10 to the `power`: with zeros added at either end, the point in each
// place, and whatever exponent keeps the value.
fn spellings(digits: Str, power: Int) -> List<Text> {
  var all = List<Text>()
  for zero_count in [0, 1, max(power, 0), 40] {
    padded = digits + "0".repeat(zero_count)
    for point in [-40, -1, 0, 1, digits.size, padded.size] {
      whole = if point > 0 { padded[..point] } else { "0" }
      fraction = "0".repeat(max(-point, 0)) + padded[max(point, 0)..]
      number = if fraction.is_empty() { "{whole}" } else { "{whole}.{fraction}" }
      exponent = power - zero_count + fraction.size
      all.extend([
        "{number}e{exponent}",
        "{number}E{if exponent < 0 { "-" } else { "+" }}0{exponent.abs()}",
      ])
      if exponent == 0 { all.push(number) }
    }
  }

  all
}

// No two choices of a sign, digits and a power have the same value. Neighbors here are the same
// float, or the same in 64 bits.
const id_digits: List<Text> = [
  "1",
  "42",
  "402",
  "9007199254740992",
  "9007199254740993",
  "18446744073709551617",
  "999999999999999999999999999998",
  "999999999999999999999999999999",
  "1000000000000000000000000000001",
]

test "numeric ids with one whole value are one user, and those with different values never are" {
  var values = Map<Text, Text>()
  for sign in ["", "-"] {
    for digits in id_digits {
      for power in -3..=31 {
        value = "{sign}{digits}e{power}"
        has_plain_digits = power >= 0 and digits.size + power <= 30
        for spelling in spellings(digits, power) {
          id = sign + spelling
          user = user_of(id)
          expected = if has_plain_digits { sign + digits + "0".repeat(power) } else { id }
          expect (id, user) == (id, User(expected))
          expect values.get_or_insert(user.json, value) == value
          expect user_of("\"{id}\"") == User(id)
        }
      }
    }
  }
}

test "any Int is the user with its digits, however it's written" (id: Int) {
  if id == 0 { return }  // JSON has no 00, so zero has its own test.
  digits = "{id}".trim_prefix("-")
  for spelling in spellings(digits, 0) {
    expect user_of(if id < 0 { "-{spelling}" } else { spelling }) == User("{id}")
  }
}

test "zero is one user, with any sign and any exponent" {
  exponent = each("", "e0", "E-5", "e400", "e99999999999999999999", "e-99999999999999999999")
  expect user_of(each("", "-") + each("0", "0.0", "0.000") + exponent) == User("0")
}

test "a number with a huge exponent stays as it's written" {
  id = each("1e400", "1e99999999999999999999", "1e99999999999999999998", "1e-99999999999999999999")
  expect user_of(id) == User(id)
}

test "a dotted field is one name, or a path through objects" {
  dotted = LogFormat { ..plain_format(), user_field: "user.id" }
  line = each(`{"time":0,"user":{"id":"ann"}}`, `{"time":0,"user.id":"ann"}`)
  expect dotted.read(1, line).user == User("ann")
}

// Each way of logging `a.b.c` has its own id, so the id that's found shows which member was read.
const a_b_c_members: List<List<Text>> = [
  ["", `"a.b.c":1,`, `"a.b.c":null,`],
  ["", `"a.b":{"c":2},`, `"a.b":null,`],
  ["", `"a":{"b":{"c":3}},`, `"a":{"b.c":4},`, `"a":{"b.c":5,"b":{"c":6}},`, `"a":7,`],
]

test "a condition finds the field that --user-field does, wherever it stands" {
  for whole in a_b_c_members[0] {
    for parent in a_b_c_members[1] {
      for nested in a_b_c_members[2] {
        object = "\{{whole}{parent}{nested}\"time\":0,\"items\":[\{}]}"
        id = LogFormat { ..plain_format(), user_field: "a.b.c" }.read(
          1,
          object,
        ).user.text catch NotEvent.no_user {
          "null"
        }

        for (line, start) in [
          (object, "a.b.c = {id}"),
          (object, "items.any(^a.b.c = {id})"),
          ("\{\"time\":0,\"out.er\":[{object}]}", "out.er.any(a.b.c = {id})"),
        ] {
          format = LogFormat { ..plain_format(), user_field: "time", start: condition.parse(start) }
          expect (line, start, format.read(1, line).is_start) == (line, start, true)
        }
      }
    }
  }
}

test "by default, each user is a clock" {
  expect read(`{"time":0,"user":7.0,"host":"web1"}`).clock() == `"7"`
}

fn host_format() -> LogFormat { LogFormat { ..plain_format(), clock_field: "host.id" } }

fn from_host(id: Str, time: Str = "0") -> Text {
  `{"time":` + time + `,"user":"ann","host":{"id":` + id + "}}"
}

test "a clock is found and read as a user is" {
  id = each("7", "7.0", `"7"`, `"7.0"`, "7.50", `"\u0061"`, `" "`, `"\ud800"`, `"\ud801"`)
  line = each(from_host(id), `{"time":0,"user":"ann","host.id":` + id + "}")
  expect host_format().read(1, line).clock() == user_of(id).json
}

test "events with no usable clock share one, and aren't skipped" {
  line = each(`{"time":0,"user":"ann"}`, from_host(each("null", `""`, "true", "[7]", "\{}")))
  expect host_format().read(1, line).clock() == `""`
}

fn shifting(clock: Str, amount: Duration) -> LogFormat {
  LogFormat { ..host_format(), shifts: Map.of_pairs([(json.quote(clock), amount)]) }
}

test "a shift changes the time of its clock's events, and nothing else" {
  format = shifting("web8", -90s)
  line = from_host(`"web8"`, each("100", `"1970-01-01T00:01:40Z"`))
  expect format.read(1, line)
    == Event { ..host_format().read(1, line), time: Moment.from_seconds(10) }

  other = from_host(each(`"WEB8"`, `"web8 "`, `"web"`, "null"))
  expect format.read(1, other) == host_format().read(1, other)
}

test "a shift finds its clock however the log spells it" {
  for code in List.filled_by(0x100, code => code) + [0x2028, 0x2029, 0xfeff, 0xfffd] {
    name = Char.of(u32(code)) else panic("not a character")
    line = from_host("\"\\u{code.hex(4)}\"")
    expect (line, shifting("{name}", 1s).read(1, line).time) == (line, Moment.from_seconds(1))
  }

  expect shifting("7", 1s).read(1, from_host("7.0")).time == Moment.from_seconds(1)
  expect shifting("7.0", 1s).read(1, from_host("7.0")).time == Moment.epoch()
  expect shifting("\u{fffd}", 1s).read(1, from_host(`"\ud800"`)).time == Moment.epoch()
}

test "a shift may reach the first or the last microsecond of the years 0 to 9999, and no further" {
  (limit, step) = each(("0000-01-01T00:00:00Z", -1us), ("9999-12-31T23:59:59.999999Z", 1us))
  edge = time.parse(limit) else panic("not a time")
  amount = edge - Moment.epoch()
  expect shifting("a", amount).read(1, from_host(`"a"`)).time == edge
  expect shifting("a", amount + step * each(1, 1 << 60))
    .read(1, from_host(`"a"`)) fails NotEvent.shifted_too_far
}

test "a shift doesn't save a line whose time is out of range as it's logged" {
  expect shifting("a", -1h).read(1, from_host(`"a"`, "253402300800")) fails NotEvent.bad_time
}

test "a repeated name has its last value" {
  expect read(`{"time":0,"user":"ann","user":"bob"}`).user == User("bob")
}

test "an event may be nested to any depth" {
  logged = `{"time":0,"user":"ann","deep":` + "[".repeat(20_000) + "]".repeat(20_000) + "}"
  expect read(logged).json == logged
}

test "lines that aren't events" {
  expect read(`{"time":0,"user":"an`) fails NotEvent.not_json
  expect read("[1]") fails NotEvent.not_object
  expect read(each(`{"time":0}`, `{"time":0,"user":null}`)) fails NotEvent.no_user
  expect read(`{"time":0,"user":{}}`) fails NotEvent.bad_user
  expect read(`{"user":"ann"}`) fails NotEvent.no_time
  expect read(
    `{"user":"ann","time":` + each(`"noon"`, "true", "1e99") + "}"
  ) fails NotEvent.bad_time
}

test "a damaged line is read or refused, and never panics" (position: u8, new_byte: u8?) {
  var line = copy `{"time":1.5e3,"user":"a\u00e9","event":["login",{"a":null}]}`.bytes
  index = Int(position) % line.size
  if new_byte is some(byte) { line[index] = byte } else { line.truncate(index) }
  event = plain_format().read(1, line) catch _ { return }
  expect plain_format().read(1, event.json) == event
}

// A list at every step puts the field as deep in the event as its name can reach.
test "a condition finds a field at every depth that it can name" {
  var field = "a", value = "1"
  loop {
    format = LogFormat {
      ..plain_format(),
      start: condition.parse("{field} = 1") catch _ { break },
      end: condition.parse("{field} = null"),
    }

    event = format.read(1, `{"time":0,"user":"ann","a":` + value + "}")
    expect (field, event.is_start, event.is_end) == (field, true, false)
    field += ".a"
    value = `[{"a":` + value + "}]"
  }

  expect field.count(".") > 100
}
