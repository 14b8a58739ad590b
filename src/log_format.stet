// Reads the log's lines, each a JSON object, as events.
import decimal
import json { Node }
import time
import ./condition { Condition }
import ./dotted
import ./event { Event }
import ./own_records
import ./user { User }

// What a time that's written as a number counts, from the start of 1970. One of the unit is 10 to
// the power of `exponent` microseconds.
pub table EpochUnit | exponent: Int {
  seconds           | 6
  milliseconds      | 3
  microseconds      | 0
  nanoseconds       | -3
}

pub data LogFormat {
  user_field: Text,
  time_field: Text,
  clock_field: Text? = none,            // With none, each user is a clock.
  shifts: Map<Text, Duration> = Map(),  // What to add to the times that each clock gives.
  epoch_unit: EpochUnit,
  start: Condition,
  end: Condition,
  is_piped: Bool = false,
}

// A late event's record or a skipped line's, in a log that's piped in. This run may have written
// it, and would then read and write it for ever.
pub data OwnRecord {}

// Why a line isn't an event.
pub type NotEvent =
  | not_json
  | not_object
  | no_user
  | bad_user
  | no_time
  | bad_time
  | shifted_too_far

pub fn LogFormat.describe(self, problem: NotEvent) -> Text {
  user = json.quote(@user_field)
  time_field = json.quote(@time_field)
  match problem {
    :not_json => "it isn't JSON in UTF-8"
    :not_object => "it isn't a JSON object"
    :no_user => "it has no {user}"
    :bad_user => "its {user} isn't a text or a number"
    :no_time => "it has no {time_field}"
    :bad_time =>
      "its {time_field} isn't a time such as 2027-01-07T09:30:00Z, or {@epoch_unit.name} since 1970"
    :shifted_too_far => "--shift moves its {time_field} outside the years 0 to 9999"
  }
}

// Some loggers repeat a name, and then its last value counts. A line is parsed as deep as a
// condition can reach, which is the event itself, and a list and an object for each of 100 dots.
const json_options = json.Options { allow_duplicates: true, max_depth: 201, keep_deeper_raw: true }

// Whether this line is one of the tool's own records, and has come through a pipe.
pub spec fn LogFormat.must_stop_at(self, bytes: [u8]) -> Bool {
  document = json.parse_with(bytes, json_options) catch _ { return false }
  @is_piped and own_records.is_own_record(document.root())
}

pub fn LogFormat.read(self, line: Int, bytes: [u8]) -> Event {
  claim if succeeds { result.line == line }
  claim (fails OwnRecord) == @must_stop_at(bytes)

  document = json.parse_with(bytes, json_options) catch _ { fail NotEvent.not_json }
  root = document.root()
  if root.value() is not :object(_) { fail NotEvent.not_object }
  if @is_piped and own_records.is_own_record(root) { fail OwnRecord {} }
  var event = Event {
    line,
    user: read_user(dotted.find(root, @user_field)),
    time: read_time(dotted.find(root, @time_field), @epoch_unit),
    is_start: @start.is_met_by(root),
    is_end: @end.is_met_by(root),
    json: root.json(),
    named_clock: @clock_field.map(field => Frozen.of(read_clock(dotted.find(root, field)))),
  }

  if @shifts.get(event.clock()) is some(amount) {
    event.time += amount
    if not is_in_range(event.time) { fail NotEvent.shifted_too_far }
  }

  event
}

// A JSON object that's cut short isn't JSON, so this tells whether all of a line's event is there.
pub fn is_whole_object(bytes: [u8]) -> Bool {
  document = json.parse_with(bytes, json_options) catch _ { return false }
  document.root().value() is :object(_)
}

// Machines may disagree on an id's type, so 42, 42.0 and "42" are one user.
fn read_user(node: Node) -> User {
  match node.value() {
    :missing | :null | :text("") => fail NotEvent.no_user
    :text(text) => User { text, json: node.json() }
    :number(number) => User(plain_digits(number) else number)
    else => fail NotEvent.bad_user
  }
}

// Events that don't say whose clock stamped them share the one with an empty name.
fn read_clock(node: Node) -> Text {
  id = read_user(node) catch _ { return `""` }
  id.json
}

const max_id_digits = 30

// Writes a whole number with no point or exponent. Returns none if it isn't whole, or is too long.
fn plain_digits(number: Str) -> Text? {
  written = try decimal.split(number)
  (digits, exponent) = written.significant()
  if digits.is_empty() { return "0" }
  if exponent < 0 or digits.size + exponent > max_id_digits { return none }
  sign = if written.is_negative { "-" } else { "" }
  "{sign}{digits}{"0".repeat(exponent)}"
}

fn read_time(node: Node, unit: EpochUnit) -> Moment {
  match node.value() {
    :text(text) => text_time(text) else fail NotEvent.bad_time
    :number(number) => epoch_time(number, unit) else fail NotEvent.bad_time
    :missing | :null => fail NotEvent.no_time
    else => fail NotEvent.bad_time
  }
}

const seconds_at = "2016-12-31T23:59:".size

// A leap second counts as the last microsecond before it. The library would read it as the second
// after, and so put it behind later events.
fn text_time(text: Str) -> Moment? {
  if text.bytes.slice(seconds_at, seconds_at + 2) != "60".bytes { return time.parse(text) }

  // The library knows where one may be. It finds the one that ends the year 9999 too large.
  _ = time.Timestamp.parse(text) catch e {
    if e is :malformed { return none }
  }

  second_before = try time.parse("{text[..seconds_at]}59{text[seconds_at + 2..]}")
  Moment.from_seconds(second_before.seconds()) + (1s - 1us)
}

// Drops anything finer than a microsecond. Returns none outside the years 0 to 9999.
fn epoch_time(number: Str, unit: EpochUnit) -> Moment? {
  written = try decimal.split(number)
  (digits, exponent) = written.significant()
  size = digits.size + exponent + unit.exponent  // How many digits it has in whole microseconds.
  if size <= 0 { return Moment.epoch() }
  if size > 18 { return none }
  micros = try digits.first_bytes(size).pad_end(size, '0').to_int()
  moment = try Moment.checked_from_micros(if written.is_negative { -micros } else { micros })
  if is_in_range(moment) { moment } else { none }
}

// Whether it's in the years 0 to 9999, which are all that a record can give.
fn is_in_range(moment: Moment) -> Bool { time.min_millis <= moment.ms() <= time.max_millis }
