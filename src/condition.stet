// Start and end conditions: filters that are tested against an event's JSON.
import decimal
import filters { Comparison, Filter, Name, Operand, Value }
import json { Node }
import time
import ./dotted
import ./value_set { ValueSet }

pub type Condition { predicate: Predicate }

// A Filter, with each `in (…)` list as a set.
type Predicate =
  | all_of(List<Predicate>)
  | any_of(List<Predicate>)
  | none_of(List<Predicate>)
  | exists(Name, Predicate)
  | compare(Operand, Comparison, Operand)
  | one_of(Operand, ValueSet)
  | is_null(Operand)

pub data Invalid { message: Text }

pub fn parse(text: Str) -> Condition {
  // The text is checked as it was written, so that a message points to the right byte.
  written = filters.parse(text) catch e { fail Invalid { message: e.public_message() } }
  if written.paths() is none {
    fail Invalid { message: "it's nested too deeply, or a ^ steps out of the event" }
  }

  filter = filters.parse(dotted.join_steps(text)) catch _ { panic("joining steps keeps it valid") }
  Condition { predicate: prepare(filter) }
}

fn prepare(filter: Filter) -> Predicate {
  match filter {
    :all_of(parts) => :all_of(parts.map(prepare))
    :any_of(parts) => :any_of(parts.map(prepare))
    :none_of(parts) => :none_of(parts.map(prepare))
    :exists(name, inner) => :exists(name, prepare(inner))
    :compare(left, comparison, right) => :compare(left, comparison, right)
    :one_of(operand, values) =>
      :one_of(operand, ValueSet(values.map(value => written_value(value, is_time(operand)))))
    :is_null(operand) => :is_null(operand)
  }
}

pub fn Condition.is_met_by(self, event: Node) -> Bool { passes(@predicate, [event]) }

// `scopes` is the event, followed by the object of each `any(…)` that the filter is inside.
//
// A log has no schema, so a field may have any type. The library leaves a comparison between types
// undecided, and with it the whole filter. Here just that comparison is false, as one with a null
// is, so that `status != 200` is true when the status is "timeout".
fn passes(predicate: Predicate, scopes: [Node]) -> Bool {
  match predicate {
    :all_of(parts) => parts.all(part => passes(part, scopes))
    :any_of(parts) => parts.any(part => passes(part, scopes))
    :none_of(parts) => not parts.any(part => passes(part, scopes))
    :exists(name, inner) => any_node(name, scopes, node => {
      dotted.objects_in(node).any(object => passes(inner, scopes + [object]))
    })
    :compare(left, comparison, right) => {
      // JSON has no times, so a text is read as one when it's compared with one.
      reads_times = is_time(left) or is_time(right)
      any_value(left, scopes, reads_times, a => {
        any_value(right, scopes, reads_times, b => compares(a, comparison, b))
      })
    }
    // A text may match one of the list's texts as it is, or one of its times when it's read as one.
    :one_of(operand, values) => any_value(operand, scopes, false, found => is_among(found, values))
      or (values.has_times and any_value(operand, scopes, true, found => is_among(found, values)))
    :is_null(:field(name)) => not any_node(name, scopes, node => node.has_value())
    :is_null(:value(value)) => value is :null
  }
}

// A value to compare. A text with half a character, such as \ud800, has U+FFFD in its place, so it
// keeps its JSON too, to tell it from others.
data Compared { value: Value, exact_json: Text? = none }

fn compares(left: Compared, comparison: Comparison, right: Compared) -> Bool {
  if comparison is :equal and left.exact_json != right.exact_json { return false }
  filter = Filter.compare(:value(left.value), comparison, :value(right.value))
  filter.evaluate(_ => none, (_, _) => none) == true
}

// A condition can't have half a character, so no text with one is in its list.
fn is_among(found: Compared, values: ValueSet) -> Bool {
  found.exact_json is none and values.has(found.value)
}

fn is_time(operand: Operand) -> Bool { operand is :value(:time(_) | :date(_)) }

fn any_value(
  operand: Operand,
  scopes: [Node],
  reads_times: Bool,
  test: fn(Compared) -> Bool,
) -> Bool {
  match operand {
    :value(value) => test(Compared { value: written_value(value, reads_times) })
    :field(name) => any_node(name, scopes, node => {
      test(Compared { value: value_of(node, reads_times), exact_json: exact_json(node) })
    })
  }
}

// Tests what a field leads to. `parse` has checked that no name steps out of the event.
fn any_node(name: Name, scopes: [Node], test: fn(Node) -> Bool) -> Bool {
  dotted.any_found(scopes[scopes.size - 1 - name.levels_up], name.text, test)
}

fn written_value(value: Value, reads_times: Bool) -> Value {
  if value is :text(text) { text_value(text, reads_times) } else { value }
}

fn value_of(node: Node, reads_times: Bool) -> Value {
  match node.value() {
    :missing | :null => :null
    :bool(bool) => :bool(bool)
    :number(digits) => number_value(digits)
    :text(text) => text_value(text, reads_times)
    // As text, these aren't null, and `contains` can search them.
    :list(_) | :object(_) | :raw => :text(node.json())
  }
}

fn exact_json(node: Node) -> Text? {
  if not (try node.as_text()).contains("\u{fffd}") { return none }
  written = node.json()
  if json.has_lone_surrogate(written) { written } else { none }
}

fn text_value(text: Str, reads_times: Bool) -> Value {
  if reads_times and time.parse(text) is some(moment) { return :time(moment) }
  if reads_times and time.Date.parse(text) is some(date) { return :date(date) }
  :text(text)
}

fn number_value(digits: Str) -> Value {
  if digits.to_int() is some(int) { return :int(int) }
  :decimal(decimal.Unbounded.read(digits) else panic("every JSON number is a decimal"))
}
