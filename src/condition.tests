import random

fn meets(event: Str, condition: Str) -> Bool {
  document = json.parse_with(event, json.Options { allow_duplicates: true })
  parse(condition).is_met_by(document.root())
}

test "texts, numbers and flags" {
  event = `{"event":"Login","status":503,"load":0.1,"big":1e3,"crashed":true}`
  expect meets(event, `event = "Login"`) and not meets(event, `event = "login"`)
  expect meets(event, `event in ("Login", "open") and status >= 500`)
  expect meets(event, `event starts_with "log" and crashed`)
  expect meets(event, "load = 0.10 and big = 1000")
  expect not meets(event, "status < 500 or not crashed")
  expect meets(event, "true") and not meets(event, "false")
}

test "only like has wildcards, and only ASCII letters match in either case" {
  event = `{"path":"/App/é/100%"}`
  expect meets(event, `path like "/app/_/%" and path contains "APP/é" and path starts_with "/aPP"`)
  expect not meets(event, `path like "/app" or path like "/app/__/%" or path contains "É"`)
  expect not meets(event, `path contains "_" or path starts_with "%" or path = "/App%"`)
}

test "a field's name is matched in its own case" {
  expect meets(`{"Level":1,"a":{"B":1}}`, "Level = 1 and level = null and a.B = 1 and a.b = null")
}

test "long numbers aren't rounded" {
  expect meets(`{"id":18446744073709551615}`, "id > 18446744073709551614")
}

test "a number may have any length or exponent" {
  large = each("1e400", "1E+99999999999999999999", "9".repeat(100_000))
  small = each("1e-400", "1e-99999999999999999999", "0." + "0".repeat(100_000) + "1")
  expect meets("\{\"a\":{large},\"b\":{small}}", "a > 1e300 and b > 0 and b < 1e-300")
  expect meets("\{\"a\":-{large},\"b\":-{small}}", "a < b and b < 0")
}

test "a missing field is null" {
  event = each(`{}`, `{"error":null}`)
  expect meets(event, `error = null and error != "x"`)
  expect not meets(event, `error = "x" or error > 1 or error`)
}

test "a comparison between types is false, and the rest of the condition still counts" {
  event = `{"status":"timeout"}`
  expect not meets(event, "status >= 500")
  expect meets(event, "status != 200")
  expect meets(event, `status >= 500 or status = "timeout"`)
  expect meets(event, `status in (500, "timeout")`)
}

test "objects and lists" {
  event = `{"os":"ios","device":{"os":"ios"},"errors":[1,{"code":7,"os":"ios"}],"tags":["beta"]}`
  expect meets(event, `device.os = "ios" and device.os = os`)
  expect not meets(event, `device.os = "android" or browser.name = "x" or os.name = "x"`)
  expect meets(event, "errors.any(code = 7 and os = ^os)")
  expect not meets(event, "errors.any(code = 1)")
  expect meets(event, `device != null and tags contains "beta"`)
  expect meets(`{"event.action":"login"}`, "`event.action` = 'login'")
}

test "a text is read as a time only when it's compared with one" {
  event = `{"at":"2027-01-07T10:00:00+01:00","day":"2027-01-07"}`
  expect meets(event, "at = 2027-01-07T09:00:00Z and at > 2027-01-07 and day in (2027-01-07)")
  expect meets(event, `at starts_with "2027-01-07T10" and day = "2027-01-07"`)
  expect meets(event, `day in (2020-01-01, "2027-01-07")`)
  expect meets(event, `"2027-01-07" = 2027-01-07 and "2027-01-07T09:00:00Z" > 2027-01-07`)
}

test "a condition that can't be tested is refused" {
  expect parse(each("", "event =", "a = $b", "^a = 1", "a.any(^^b = 1)")) fails Invalid { .. }
}

test "a step may be spelled in any way that the library allows" {
  event = `{"a":{"0":{"5":1},"é":1,"not":1,"any":{"any":1},"":1,"x'\"\\":1,"b":{"c":1}},"n":1}`
  field = each(
    "a.0.5",
    "a . 0\t.\n5",
    "a.é",
    "a.not",
    "a.any.any",
    "a.``",
    "`a`.`x'\"\\\\`",
    "a.`x\\'\\\"\\\\`",
  )
  expect meets(event, "{field} = 1 and n={field} and {field} in(1) and not {field} != 1.0")
  expect meets(event, "a.b.any(^ {field} = c)")
  expect meets(`{}`, "{field} != 1 and {field} = null")
}

test "any may be spelled in any way that the library allows" {
  any = each("a.b.any", "a . b . any ", "a.b.`any`")
  expect meets(`{"a":{"b":[{"c":1},{"c":2}]},"n":1}`, "{any}(c != ^n) and {any}()")
  expect not meets(`{"a":{}}`, "{any}(c != 1) or {any}()")
}

test "a dot in a value isn't a step" {
  event = `{"a":{"n":-0.5,"at":"2027-01-07T09:00:00.5Z","text":"x'.y\".z"}}`
  expect meets(event, "a.n = -.5 and a.n < 1.e5 and a.n in (-5.0e-1) and 1.5>a.n")
  expect meets(event, "a.at = 2027-01-07T10:00:00.5+01:00")
  expect meets(event, `a.text = 'x\'.y".z' and a.text = "x'.y\".z"`)
  expect meets(`{"0":{"5":1},"a":{}}`, "a.any(^0.5 = 1)")
  expect meets("\{\"x`.y\":\{\"z\":1}}", "`x\\`.y`.z = 1")
}

test "each side of a comparison goes through a list by itself" {
  expect meets(`{"a":[{"b":1},{"b":2}]}`, "a.b < a.b and a.b = a.b and not a.any(b < b)")
}

test "a refusal points to the text as it was written" {
  expect parse("a . b.c = ") fails Invalid { message: "expected a name or a value at byte 10" }
}

test "every short text is refused, or names the fields that the library finds in it" {
  pieces = ["a", "0", ".", " ", "^", "`", "'", "\\", "=", "-", "any(", ")"]
  for number in 0..pieces.size.pow(5) {
    var text = "a.any("
    for place in 0..5 {
      text.add(pieces[number / pieces.size.pow(place) % pieces.size])
    }

    text.add(")")
    _ = parse(text) catch _ { continue }
    joined = filters.parse(dotted.join_steps(text))
    expect (text, steps_named(joined)) == (text, steps_named(filters.parse(text)))
  }
}

// Returns the steps to each field that a filter names, and to each of its parents.
fn steps_named(filter: Filter) -> Set<List<Text>> {
  var named = Set<List<Text>>()
  for path in filter.paths() else panic("it was accepted") {
    steps: List<Text> = path.flat_map(name => name.split(dotted.separator).map(step => "{step}"))
    for size in 1..=steps.size { named.add(steps[..size]) }
  }

  named
}

// ## A plain model
// It has its own events and its own syntax tree, and gives the real code only their text. There are
// few names, so that a condition's fields are often in the event.

table Key | text: Str | written: Str {
  word    | "a"       | "a"
  quoted  | "a.a"     | "`a.a`"
  longer  | "a.a.a"   | "`a.a.a`"
}

// What a comparison sees of a value. A list or an object is its JSON text.
type Comparable = flag(Bool) | tenths(Int) | text(Text) | micros(Int)

table Scalar     | json: Str {
  no             | "false"
  yes            | "true"
  negative       | "-2"
  low            | "1"
  fraction       | "1.5"
  nine           | "9"
  ten            | "10"
  ten_again      | "1.0e1"
  digits         | `"10"`
  short          | `"x"`
  long           | `"x.y"`
  capital        | `"X"`
  capitals       | `"X.Y"`
  other          | `"y"`
  empty          | `""`
  accent         | `"é"`
  capital_accent | `"É"`
  any_run        | `"%"`
  any_one        | `"_"`
  prefix         | `"X%"`
  suffix         | `"%y"`
  gap            | `"x_Y"`
  inside         | `"%_.%"`
  backslash      | `"x\\%"`
  day            | `"2027-01-07"`
  midnight       | `"2027-01-07T01:00:00+01:00"`
  eve            | `"2027-01-07T00:30:00+01:00"`
  no_such_day    | `"2027-02-30"`
}

fn Scalar.comparable(self) -> Comparable {
  match self {
    :no => :flag(false)
    :yes => :flag(true)
    :negative => :tenths(-20)
    :low => :tenths(10)
    :fraction => :tenths(15)
    :nine => :tenths(90)
    :ten | :ten_again => :tenths(100)
    else => :text(@json.trim_chars("\"").replace(`\\`, `\`))
  }
}

// A date or a time, which only a condition can have. It's counted from the start of 2027-01-07.
table When   | written: Str                  | micros: Int {
  day        | "2027-01-07"                  | 0
  next_day   | "2027-01-08"                  | 86_400_000_000
  midnight   | "2027-01-06T19:00:00-05:00"   | 0
  eve        | "2027-01-06T23:30:00Z"        | -1_800_000_000
  just_after | "2027-01-07T00:00:00.000001Z" | 1
}

// The texts that are dates or times. As a text, the eve comes after the day.
fn Scalar.when(self) -> When? {
  match self {
    :day => :day
    :midnight => :midnight
    :eve => :eve
    else => none
  }
}

type Literal = scalar(Scalar) | when(When)

type Data = null | scalar(Scalar) | list(List<Data>) | object(Object)
data Object { members: List<(Key, Data)> }

// `carets` is taken modulo the number of scopes, so that it never steps out of the event.
data Field { carets: u8, parents: Parents, last: Key }
type Parents = List<Key> where it.size <= 3
type Side = field(Field) | literal(Literal)

table Operator | plain: Str    | negated: Str {
  equal        | "="           | "!="
  contains     | "contains"    | "not contains"
  starts_with  | "starts_with" | "not starts_with"
  like         | "like"        | "not like"
}

table Inequality | sign: Str {
  less           | "<"
  at_most        | "<="
  greater        | ">"
  at_least       | ">="
}

// These are the comparisons that have a negated form.
type Check = compare(Side, Operator, Side) | one_of(Side, List<Literal>) | is_null(Side)

type Rule =
  | plain(Check)
  | negated(Check)
  | unequal(Side, Inequality, Side)
  | alone(Field)
  | any(Field, Rule)
  | opposite(Rule)
  | both(Rule, Rule)
  | either(Rule, Rule)

fn Object.json(self) -> Text {
  "\{" + @members.map(((key, value)) => "\"{key.text}\":{value.json()}").join(",") + "}"
}

fn Data.json(self) -> Text {
  match self {
    :null => "null"
    :scalar(scalar) => scalar.json
    :list(items) => "[" + items.map(item => item.json()).join(",") + "]"
    :object(object) => object.json()
  }
}

fn Field.written(self, scope_count: Int) -> Text {
  "^".repeat(Int(@carets) % scope_count) + (@parents + [@last]).map(key => key.written).join(".")
}

fn Literal.written(self) -> Text {
  match self {
    :scalar(scalar) => scalar.json
    :when(when) => when.written
  }
}

fn Side.written(self, scope_count: Int) -> Text {
  match self {
    :field(field) => field.written(scope_count)
    :literal(literal) => literal.written()
  }
}

fn Check.written(self, scope_count: Int, is_negated: Bool) -> Text {
  match self {
    :compare(left, operator, right) => {
      sign = if is_negated { operator.negated } else { operator.plain }
      "{left.written(scope_count)} {sign} {right.written(scope_count)}"
    }
    :one_of(side, literals) => {
      sign = if is_negated { "not in" } else { "in" }
      "{side.written(scope_count)} {sign} ({literals.map(each => each.written()).join(",")})"
    }
    :is_null(side) => "{side.written(scope_count)} {if is_negated { "!=" } else { "=" }} null"
  }
}

fn Rule.written(self, scope_count: Int) -> Text {
  match self {
    :plain(check) => check.written(scope_count, false)
    :negated(check) => check.written(scope_count, true)
    :unequal(left, inequality, right) =>
      "{left.written(scope_count)} {inequality.sign} {right.written(scope_count)}"
    :alone(field) => field.written(scope_count)
    :any(field, inner) => "{field.written(scope_count)}.any({inner.written(scope_count + 1)})"
    :opposite(inner) => "not {inner.grouped(scope_count, inner is :both(_, _) | :either(_, _))}"
    :both(first, second) =>
      [first, second].map(part => part.grouped(scope_count, part is :either(_, _))).join(" and ")
    :either(first, second) => "{first.written(scope_count)} or {second.written(scope_count)}"
  }
}

// Only the parentheses that are needed are written, so that precedence is tested too.
fn Rule.grouped(self, scope_count: Int, needs_parentheses: Bool) -> Text {
  if needs_parentheses { "({@written(scope_count)})" } else { @written(scope_count) }
}

fn Data.objects(self) -> List<Object> {
  match self {
    :object(object) => [object]
    :list(items) => items.filter_map(item => if item is :object(object) { object } else { none })
    :null | :scalar(_) => []
  }
}

// Returns the field's values other than null.
fn Field.values(self, scopes: [Object]) -> List<Data> {
  scope = scopes.reversed()[Int(@carets) % scopes.size]
  whole_name = (@parents + [@last]).map(key => key.text).join(".")
  whole = scope.members.last_where(member => member.0.text == whole_name)
  keys = if whole is some(member) { [member.0] } else { @parents + [@last] }

  var values: List<Data> = [:object(scope)]
  for key in keys {
    values = values
      .flat_map(value => value.objects())
      .filter_map(object => object.members.last_where(member => member.0 == key)?.1)
  }

  values.filter(value => value is not :null)
}

fn Side.values(self, scopes: [Object], other: Side) -> List<Comparable> {
  values: List<Data> = match self {
    :field(field) => field.values(scopes)
    :literal(:scalar(scalar)) => [:scalar(scalar)]
    :literal(:when(when)) => return [:micros(when.micros)]
  }

  values.map(value => match value {
    :scalar(scalar) if other is :literal(:when(_)) and scalar.when() is some(when) =>
      Comparable.micros(when.micros)
    :scalar(scalar) => scalar.comparable()
    else => Comparable.text(value.json())
  })
}

fn any_pair(
  left: Side,
  right: Side,
  scopes: [Object],
  holds: fn(Comparable, Comparable) -> Bool,
) -> Bool {
  left.values(scopes, right).any(a => right.values(scopes, left).any(b => holds(a, b)))
}

fn is_less(first: Comparable, second: Comparable) -> Bool {
  match (first, second) {
    (:flag(a), :flag(b)) => b and not a
    (:tenths(a), :tenths(b)) | (:micros(a), :micros(b)) => a < b
    (:text(a), :text(b)) => a < b
    else => false
  }
}

fn Inequality.holds(self, a: Comparable, b: Comparable) -> Bool {
  match self {
    :less => is_less(a, b)
    :at_most => is_less(a, b) or a == b
    :greater => is_less(b, a)
    :at_least => is_less(b, a) or a == b
  }
}

fn is_like(text: [Char], pattern: [Char]) -> Bool {
  first = pattern.first() else return text.is_empty()
  if text.is_empty() { return pattern.all(c => c == '%') }
  if first != '%' {
    return (first == '_' or first == text[0]) and is_like(text[1..], pattern[1..])
  }

  for skipped in 0..=text.size {
    if is_like(text[skipped..], pattern[1..]) { return true }
  }

  false
}

fn Operator.holds(self, first: Comparable, second: Comparable) -> Bool {
  match (self, first, second) {
    (:equal, _, _) => first == second
    (:contains, :text(a), :text(b)) => a.lower_ascii().contains(b.lower_ascii())
    (:starts_with, :text(a), :text(b)) => a.lower_ascii().starts_with(b.lower_ascii())
    (:like, :text(a), :text(b)) => is_like(a.lower_ascii().char_list(), b.lower_ascii().char_list())
    else => false
  }
}

fn Check.holds(self, scopes: [Object]) -> Bool {
  match self {
    :compare(left, operator, right) => any_pair(left, right, scopes, (a, b) => operator.holds(a, b))
    :one_of(side, literals) =>
      literals.any(literal => Check.compare(side, :equal, :literal(literal)).holds(scopes))
    :is_null(side) => side is :field(field) and field.values(scopes).is_empty()
  }
}

fn Rule.holds(self, scopes: [Object]) -> Bool {
  match self {
    :plain(check) => check.holds(scopes)
    :negated(check) => not check.holds(scopes)
    :unequal(left, inequality, right) =>
      any_pair(left, right, scopes, (a, b) => inequality.holds(a, b))
    :alone(field) => field.values(scopes).any(value => value is :scalar(:yes))
    :any(field, inner) => field.values(scopes)
      .flat_map(value => value.objects())
      .any(object => inner.holds(scopes + [object]))
    :opposite(inner) => not inner.holds(scopes)
    :both(first, second) => first.holds(scopes) and second.holds(scopes)
    :either(first, second) => first.holds(scopes) or second.holds(scopes)
  }
}

// Generated Objects are too sparse for a field to go through a list of several, so these are drawn
// by hand.
fn draw_object(edit rng: random.Rng, scalars: [Scalar], depth: Int) -> Object {
  var members = List<(Key, Data)>()
  for key in Key.all {
    // The longer name hides most fields of several steps, so it's rarer.
    is_present = rng.below(5) < if key is :longer { 1 } else { 4 }
    if is_present { members.push((key, draw_data(edit rng, scalars, depth))) }
  }

  Object { members }
}

fn draw_data(edit rng: random.Rng, scalars: [Scalar], depth: Int) -> Data {
  match rng.below(if depth > 0 { 10 } else { 4 }) {
    0 => :null
    1..=3 => :scalar(scalars[rng.below(scalars.size)])
    4..=5 => :object(draw_object(edit rng, scalars, depth - 1))
    else => :list(List.filled_by(rng.below(4), _ => {
      if rng.below(4) > 0 {
        Data.object(draw_object(edit rng, scalars, depth - 1))
      } else {
        draw_data(edit rng, scalars, depth - 1)
      }
    }))
  }
}

// Each event has a few values, among them the condition's own, so that comparisons are often true.
fn draw_events(edit rng: random.Rng, written: Str) -> List<Object> {
  named = Scalar.all.filter(scalar => {
    written.contains(scalar.json) or (scalar.when() is not none and written.contains("2027"))
  })

  List.filled_by(12, index => {
    others = List.filled_by(3, _ => Scalar.all[rng.below(Scalar.all.size)])
    draw_object(edit rng, named + others, index % 4)
  })
}

fn expect_as_modeled(rule: Rule, event: Object) {
  written = rule.written(1)
  logged = event.json()
  expect (written, logged, meets(logged, written)) == (written, logged, rule.holds([event]))
}

test "a condition agrees with the model" (rules: List<Rule>, seed: u64) {
  var rng = random.new(seed)
  for rule in rules {
    for event in draw_events(edit rng, rule.written(1)) { expect_as_modeled(rule, event) }
  }
}

test "a negated comparison is the opposite of the plain one" (checks: List<Check>, seed: u64) {
  var rng = random.new(seed)
  for check in checks {
    for event in draw_events(edit rng, check.written(1, false)) {
      logged = event.json()
      expect meets(logged, check.written(1, true)) == meets(logged, "not {check.written(1, false)}")
    }
  }
}

fn every_comparison(left: Side, right: Side) -> List<Rule> {
  var checks = Operator.all.map(operator => Check.compare(left, operator, right))
  if right is :literal(literal) { checks.push(:one_of(left, [literal])) }
  checks.flat_map(check => [Rule.plain(check), :negated(check)])
    + Inequality.all.map(inequality => Rule.unequal(left, inequality, right))
}

// Each value as a condition can have it: written out, or as this field of an event's.
fn every_side(key: Key) -> List<(Side, List<(Key, Data)>)> {
  var sides = List<(Side, List<(Key, Data)>)>()
  for when in When.all { sides.push((:literal(:when(when)), [])) }
  for scalar in Scalar.all {
    sides.push((:literal(:scalar(scalar)), []))
    sides.push((:field(Field { carets: 0, parents: [], last: key }), [(key, :scalar(scalar))]))
  }

  sides
}

// A drawn condition seldom meets the one pair of values that shows a slip in an operator.
test "every comparison of two values agrees with the model, whether they're logged or written" {
  for (left, left_members) in every_side(:word) {
    for (right, right_members) in every_side(:quoted) {
      event = Object { members: left_members + right_members }
      for rule in every_comparison(left, right) { expect_as_modeled(rule, event) }
    }
  }
}

test "a field is null however far above it the event stops" {
  depth = each(1..=5)
  parent = each(`{}`, "null", `"x"`, "0", "true", "false", "[]", `[{}]`, "[1,null]")
  event = `{"a":`.repeat(depth) + parent + "}".repeat(depth)
  field = "a" + ".a".repeat(depth + each(0..3))
  expect meets(event, "{field} = null and {field} != 0 and 0 != {field} and {field} != {field}")
  expect not meets(event, "{field} != null or {field} = 0 or {field} <= {field} or {field}")
}

// Values that are easy to mistake for each other, or to tell apart wrongly. Both a log and a
// condition can have these.
const close_values: List<Text> = [
  "0",
  "-0",
  "-0.0",
  "0e99",
  "1",
  "1.0",
  "10e-1",
  "-1",
  "10",
  "1e1",
  "0.1",
  "2.5",
  "25e-1",
  "9007199254740992",
  "9007199254740993",
  "9007199254740993.0",
  "9223372036854775807",
  "9223372036854775807.0",
  "9223372036854775808",
  "-9223372036854775808",
  "-9223372036854775808.0",
  "-9223372036854775809",
  "1e30",
  "1000000000000000000000000000000",
  "1e400",
  "10e399",
  "1e-400",
  "1e99999999999999999999",
  "10e99999999999999999999",
  "1e99999999999999999998",
  "true",
  "false",
  `"true"`,
  `"1"`,
  `"null"`,
  `""`,
  `"x"`,
  `"X"`,
  "\"\u{fffd}\"",
  `"[1]"`,
  `"{}"`,
  `"2027-01-07"`,
  `"2027-01-07T00:00:00Z"`,
  `"2027-01-07T01:00:00+01:00"`,
  `"2016-12-31T23:59:60Z"`,
]

const only_logged: List<Text> = ["null", "[1]", "\{}", `"\u0078"`, `"\ud800"`]

const only_written: List<Text> = [
  "2027-01-07", "2027-01-07T01:00:00+01:00", "2027-01-07T00:00:00.000001Z", "2017-01-01",
]

test "a in (x, y) matches exactly the events that a = x or a = y does" {
  written = close_values + only_written
  events = (close_values + only_logged).map(value => "\{\"a\":{value}}") + ["\{}"]
  for i, x in written {
    for y in written[i..] {
      listed = parse("a in ({x}, {y})")
      spelled_out = parse("a = {x} or a = {y}")
      for event in events {
        document = json.parse(event)
        expect (x, y, event, listed.is_met_by(document.root()))
          == (x, y, event, spelled_out.is_met_by(document.root()))
      }
    }
  }
}

test "any list matches what its comparisons do" (chosen: List<u8>, logged: List<u8>, left: u8) {
  written = close_values + only_written
  loggable = close_values + only_logged
  list = chosen.map(index => written[Int(index) % written.size])
  objects = logged.map(index => "\{\"b\":{loggable[Int(index) % loggable.size]}}")
  event = "\{\"a\":[{objects.join(",")}]}"
  for side in ["a.b", written[Int(left) % written.size]] {
    expected = written.any(value => list.has(value) and meets(event, "{side} = {value}"))
    expect meets(event, "{side} in ({list.join(",")})") == expected
    expect meets(event, "{side} not in ({list.join(",")})") == not expected
  }
}
