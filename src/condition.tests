import random

fn meets(event: Str, condition: Str) -> Bool {
  document = json.parse_with(event, json.Options { allow_duplicates: true })
  parse(condition).is_met_by(document.root())
}

test "texts, numbers and flags" {
  event = `{"event":"Login","status":503,"load":0.1,"big":1e3,"crashed":true}`
  expect meets(event, `event = "Login"`) and not meets(event, `event = "login"`)
  expect meets(event, `event in ("Login", "open") and status >= 500`)
  expect meets(event, `event starts_with "log" and crashed`)
  expect meets(event, "load = 0.10 and big = 1000")
  expect not meets(event, "status < 500 or not crashed")
  expect meets(event, "true") and not meets(event, "false")
}

test "long numbers aren't rounded" {
  expect meets(`{"id":18446744073709551615}`, "id > 18446744073709551614")
}

test "a missing field is null" {
  event = each(`{}`, `{"error":null}`)
  expect meets(event, `error = null and error != "x"`)
  expect not meets(event, `error = "x" or error > 1 or error`)
}

test "a comparison between types is false, and the rest of the condition still counts" {
  event = `{"status":"timeout"}`
  expect not meets(event, "status >= 500")
  expect meets(event, "status != 200")
  expect meets(event, `status >= 500 or status = "timeout"`)
  expect meets(event, `status in (500, "timeout")`)
}

test "objects and lists" {
  event = `{"os":"ios","device":{"os":"ios"},"errors":[1,{"code":7,"os":"ios"}],"tags":["beta"]}`
  expect meets(event, `device.os = "ios" and device.os = os`)
  expect not meets(event, `device.os = "android" or browser.name = "x" or os.name = "x"`)
  expect meets(event, "errors.any(code = 7 and os = ^os)")
  expect not meets(event, "errors.any(code = 1)")
  expect meets(event, `device != null and tags contains "beta"`)
  expect meets(`{"event.action":"login"}`, "`event.action` = 'login'")
}

test "a text is read as a time only when it's compared with one" {
  event = `{"at":"2027-01-07T10:00:00+01:00","day":"2027-01-07"}`
  expect meets(event, "at = 2027-01-07T09:00:00Z and at > 2027-01-07 and day in (2027-01-07)")
  expect meets(event, `at starts_with "2027-01-07T10" and day = "2027-01-07"`)
  expect meets(event, `day in (2020-01-01, "2027-01-07")`)
}

test "a condition that can't be tested is refused" {
  expect parse(each("", "event =", "a = $b", "^a = 1", "a.any(^^b = 1)")) fails Invalid { .. }
}

test "a step may be spelled in any way that the library allows" {
  event = `{"a":{"0":{"5":1},"é":1,"not":1,"any":{"any":1},"":1,"x'\"\\":1,"b":{"c":1}},"n":1}`
  field = each(
    "a.0.5",
    "a . 0\t.\n5",
    "a.é",
    "a.not",
    "a.any.any",
    "a.``",
    "`a`.`x'\"\\\\`",
    "a.`x\\'\\\"\\\\`",
  )
  expect meets(event, "{field} = 1 and n={field} and {field} in(1) and not {field} != 1.0")
  expect meets(event, "a.b.any(^ {field} = c)")
  expect meets(`{}`, "{field} != 1 and {field} = null")
}

test "any may be spelled in any way that the library allows" {
  any = each("a.b.any", "a . b . any ", "a.b.`any`")
  expect meets(`{"a":{"b":[{"c":1},{"c":2}]},"n":1}`, "{any}(c != ^n) and {any}()")
  expect not meets(`{"a":{}}`, "{any}(c != 1) or {any}()")
}

test "a dot in a value isn't a step" {
  event = `{"a":{"n":-0.5,"at":"2027-01-07T09:00:00.5Z","text":"x'.y\".z"}}`
  expect meets(event, "a.n = -.5 and a.n < 1.e5 and a.n in (-5.0e-1) and 1.5>a.n")
  expect meets(event, "a.at = 2027-01-07T10:00:00.5+01:00")
  expect meets(event, `a.text = 'x\'.y".z' and a.text = "x'.y\".z"`)
  expect meets(`{"0":{"5":1},"a":{}}`, "a.any(^0.5 = 1)")
  expect meets("\{\"x`.y\":\{\"z\":1}}", "`x\\`.y`.z = 1")
}

test "each side of a comparison goes through a list by itself" {
  expect meets(`{"a":[{"b":1},{"b":2}]}`, "a.b < a.b and a.b = a.b and not a.any(b < b)")
}

test "a refusal points to the text as it was written" {
  expect parse("a . b.c = ") fails Invalid { message: "expected a name or a value at byte 10" }
}

test "every short text is refused, or names the fields that the library finds in it" {
  pieces = ["a", "0", ".", " ", "^", "`", "'", "\\", "=", "-", "any(", ")"]
  for number in 0..pieces.size.pow(5) {
    var text = "a.any("
    for place in 0..5 {
      text.add(pieces[number / pieces.size.pow(place) % pieces.size])
    }

    text.add(")")
    condition = parse(text) catch _ { continue }
    expect (text, steps_named(condition.filter)) == (text, steps_named(filters.parse(text)))
  }
}

// Returns the steps to each field that a filter names, and to each of its parents.
fn steps_named(filter: Filter) -> Set<List<Text>> {
  var named = Set<List<Text>>()
  for path in filter.paths() else panic("it was accepted") {
    steps: List<Text> = path.flat_map(name => name.split(dotted.separator).map(step => "{step}"))
    for size in 1..=steps.size { named.add(steps[..size]) }
  }

  named
}

// ## A plain model
// It has its own events and its own syntax tree, and gives the real code only their text. There are
// few names and values, so that a condition's fields are often in the event.

table Key | text: Str | written: Str {
  word    | "a"       | "a"
  quoted  | "a.a"     | "`a.a`"
}

table Scalar | json: Str | kind: Str {
  flag       | "true"    | "flag"
  low        | "1"       | "number"
  high       | "1.5"     | "number"
  short      | `"x"`     | "text"
  long       | `"x.y"`   | "text"
}

type Data = null | scalar(Scalar) | list(List<Data>) | object(Object)
data Object { members: List<(Key, Data)> }

// `carets` is taken modulo the number of scopes, so that it never steps out of the event.
data Field { carets: u8, parents: Parents, last: Key }
type Parents = List<Key> where it.size <= 3
type Side = field(Field) | scalar(Scalar)

table Operator | plain: Str    | negated: Str {
  equal        | "="           | "!="
  contains     | "contains"    | "not contains"
  starts_with  | "starts_with" | "not starts_with"
  like         | "like"        | "not like"
}

// These are the comparisons that have a negated form.
type Check = compare(Side, Operator, Side) | one_of(Field, List<Scalar>) | is_null(Field)

type Rule =
  | plain(Check)
  | negated(Check)
  | less(Side, Side)
  | any(Field, Rule)
  | opposite(Rule)
  | both(Rule, Rule)

fn Object.json(self) -> Text {
  "\{" + @members.map(((key, value)) => "\"{key.text}\":{value.json()}").join(",") + "}"
}

fn Data.json(self) -> Text {
  match self {
    :null => "null"
    :scalar(scalar) => scalar.json
    :list(items) => "[" + items.map(item => item.json()).join(",") + "]"
    :object(object) => object.json()
  }
}

fn Field.written(self, scope_count: Int) -> Text {
  "^".repeat(Int(@carets) % scope_count) + (@parents + [@last]).map(key => key.written).join(".")
}

fn Side.written(self, scope_count: Int) -> Text {
  match self {
    :field(field) => field.written(scope_count)
    :scalar(scalar) => scalar.json
  }
}

fn Check.written(self, scope_count: Int, is_negated: Bool) -> Text {
  match self {
    :compare(left, operator, right) => {
      sign = if is_negated { operator.negated } else { operator.plain }
      "{left.written(scope_count)} {sign} {right.written(scope_count)}"
    }
    :one_of(field, scalars) => {
      sign = if is_negated { "not in" } else { "in" }
      "{field.written(scope_count)} {sign} ({scalars.map(scalar => scalar.json).join(",")})"
    }
    :is_null(field) => "{field.written(scope_count)} {if is_negated { "!=" } else { "=" }} null"
  }
}

fn Rule.written(self, scope_count: Int) -> Text {
  match self {
    :plain(check) => check.written(scope_count, false)
    :negated(check) => check.written(scope_count, true)
    :less(left, right) => "{left.written(scope_count)} < {right.written(scope_count)}"
    :any(field, inner) => "{field.written(scope_count)}.any({inner.written(scope_count + 1)})"
    :opposite(inner) => "not {inner.written(scope_count)}"
    :both(first, second) => "({first.written(scope_count)} and {second.written(scope_count)})"
  }
}

fn Data.objects(self) -> List<Object> {
  match self {
    :object(object) => [object]
    :list(items) => items.filter_map(item => if item is :object(object) { object } else { none })
    :null | :scalar(_) => []
  }
}

// Returns the field's values other than null.
fn Field.values(self, scopes: [Object]) -> List<Data> {
  var values: List<Data> = [:object(scopes.reversed()[Int(@carets) % scopes.size])]
  for key in @parents + [@last] {
    values = values
      .flat_map(value => value.objects())
      .filter_map(object => object.members.last_where(member => member.0 == key)?.1)
  }

  values.filter(value => value is not :null)
}

// What a comparison sees of a value. A list or an object is its JSON text.
data Comparable { kind: Str, text: Text }

fn Side.values(self, scopes: [Object]) -> List<Comparable> {
  values: List<Data> = match self {
    :field(field) => field.values(scopes)
    :scalar(scalar) => [:scalar(scalar)]
  }

  values.map(value => match value {
    :scalar(scalar) => Comparable { kind: scalar.kind, text: scalar.json.trim_chars("\"") }
    else => Comparable { kind: "text", text: value.json() }
  })
}

fn any_pair(left: Side, right: Side, scopes: [Object], holds: fn(Str, Str, Str) -> Bool) -> Bool {
  left.values(scopes).any(a => {
    right.values(scopes).any(b => a.kind == b.kind and holds(a.kind, a.text, b.text))
  })
}

fn Check.holds(self, scopes: [Object]) -> Bool {
  match self {
    :compare(left, operator, right) => any_pair(
      left,
      right,
      scopes,
      (kind, a, b) => match operator {
        :equal => a == b
        :contains => kind == "text" and a.contains(b)
        :starts_with => kind == "text" and a.starts_with(b)
        :like => kind == "text" and a == b  // No value has a wildcard.
      },
    )
    :one_of(field, scalars) =>
      scalars.any(scalar => Check.compare(:field(field), :equal, :scalar(scalar)).holds(scopes))
    :is_null(field) => field.values(scopes).is_empty()
  }
}

fn Rule.holds(self, scopes: [Object]) -> Bool {
  match self {
    :plain(check) => check.holds(scopes)
    :negated(check) => not check.holds(scopes)
    // The two numbers are in the same order as their texts.
    :less(left, right) => any_pair(left, right, scopes, (_, a, b) => a < b)
    :any(field, inner) => field.values(scopes)
      .flat_map(value => value.objects())
      .any(object => inner.holds(scopes + [object]))
    :opposite(inner) => not inner.holds(scopes)
    :both(first, second) => first.holds(scopes) and second.holds(scopes)
  }
}

// Generated Objects are too sparse for a field to go through a list of several, so these are drawn
// by hand.
fn draw_object(edit rng: random.Rng, depth: Int) -> Object {
  var members = List<(Key, Data)>()
  for key in Key.all {
    if rng.below(5) > 0 { members.push((key, draw_data(edit rng, depth))) }
  }

  Object { members }
}

fn draw_data(edit rng: random.Rng, depth: Int) -> Data {
  match rng.below(if depth > 0 { 10 } else { 4 }) {
    0 => :null
    1..=3 => :scalar(Scalar.all[rng.below(Scalar.all.size)])
    4..=5 => :object(draw_object(edit rng, depth - 1))
    else => :list(List.filled_by(rng.below(4), _ => {
      if rng.below(4) > 0 {
        Data.object(draw_object(edit rng, depth - 1))
      } else {
        draw_data(edit rng, depth - 1)
      }
    }))
  }
}

fn draw_events(seed: u64) -> List<Object> {
  var rng = random.new(seed)
  List.filled_by(12, index => draw_object(edit rng, index % 4))
}

test "a condition agrees with the model" (rules: List<Rule>, seed: u64) {
  for event in draw_events(seed) {
    logged = event.json()
    for rule in rules {
      written = rule.written(1)
      expect (written, logged, meets(logged, written)) == (written, logged, rule.holds([event]))
    }
  }
}

test "a negated comparison is the opposite of the plain one" (checks: List<Check>, seed: u64) {
  for event in draw_events(seed) {
    logged = event.json()
    for check in checks {
      expect meets(logged, check.written(1, true)) == meets(logged, "not {check.written(1, false)}")
    }
  }
}

test "a field is null however far above it the event stops" {
  depth = each(1..=5)
  parent = each(`{}`, "null", `"x"`, "0", "true", "false", "[]", `[{}]`, "[1,null]")
  event = `{"a":`.repeat(depth) + parent + "}".repeat(depth)
  field = "a" + ".a".repeat(depth + each(0..3))
  expect meets(event, "{field} = null and {field} != 0 and 0 != {field} and {field} != {field}")
  expect not meets(event, "{field} != null or {field} = 0 or {field} <= {field} or {field}")
}
