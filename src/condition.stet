// Start and end conditions: filters that are tested against an event's JSON.
import decimal
import filters { Filter, Name, Operand, Value }
import json { Node }
import time

pub type Condition { filter: Filter }

pub data Invalid { message: Text }

pub fn parse(text: Str) -> Condition {
  filter = filters.parse(text) catch e { fail Invalid { message: e.public_message() } }
  if filter.paths() is none {
    fail Invalid { message: "it's nested too deeply, or a ^ steps out of the event" }
  }

  Condition { filter }
}

pub fn Condition.is_met_by(self, event: Node) -> Bool { passes(@filter, [event]) }

// `scopes` is the event, followed by the object of each `any(…)` that the filter is inside.
//
// A log has no schema, so a field may have any type. The library leaves a comparison between types
// undecided, and with it the whole filter. Here just that comparison is false, as one with a null
// is, so that `status != 200` is true when the status is "timeout".
fn passes(filter: Filter, scopes: [Node]) -> Bool {
  match filter {
    :all_of(parts) => parts.all(part => passes(part, scopes))
    :any_of(parts) => parts.any(part => passes(part, scopes))
    :none_of(parts) => not parts.any(part => passes(part, scopes))
    :exists(name, inner) =>
      objects_in(look_up(name, scopes)).any(object => passes(inner, scopes + [object]))
    :compare(left, _, right) => test_fields(filter, scopes, is_time(left) or is_time(right))
    :one_of(operand, values) =>
      values.any(value => passes(:compare(operand, :equal, :value(value)), scopes))
    :is_null(_) => test_fields(filter, scopes, false)
  }
}

// JSON has no times, so a text is read as one when it's compared with one.
fn test_fields(filter: Filter, scopes: [Node], reads_times: Bool) -> Bool {
  filter.evaluate(name => value_of(look_up(name, scopes), reads_times), (_, _) => none) == true
}

fn is_time(operand: Operand) -> Bool { operand is :value(:time(_) | :date(_)) }

// `parse` has checked that no name steps out of the event.
fn look_up(name: Name, scopes: [Node]) -> Node {
  scopes[scopes.size - 1 - name.levels_up].at(name.text)
}

fn objects_in(node: Node) -> List<Node> {
  match node.value() {
    :object(_) => [node]
    :list(items) => items.filter(item => item.value() is :object(_))
    else => []
  }
}

fn value_of(node: Node, reads_times: Bool) -> Value? {
  match node.value() {
    :missing | :null => :null
    :bool(bool) => :bool(bool)
    :number(digits) => number_value(digits)
    :text(text) if reads_times and time.parse(text) is some(moment) => :time(moment)
    :text(text) if reads_times and time.Date.parse(text) is some(date) => :date(date)
    :text(text) => :text(text)
    // As text, these aren't null, and `contains` can search them.
    :list(_) | :object(_) | :raw => :text(node.json())
  }
}

fn number_value(digits: Str) -> Value? {
  if digits.to_int() is some(int) { return :int(int) }
  if decimal.Unbounded.read(digits) is some(exact) { return :decimal(exact) }
  :float(try digits.to_float())
}
