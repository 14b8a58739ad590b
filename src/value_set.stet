// The values of an `in (…)` list, kept so that the list's length doesn't slow a search.
import filters { Value }

// Two values have the same key just when `=` holds between them.
type Key = bool(Bool) | int(Int) | other_number(Text) | text(Text) | time(Moment)

pub type ValueSet { keys: Set<Key>, pub readonly has_times: Bool }

pub fn ValueSet.new(values: [Value]) -> ValueSet {
  keys = values.filter_map(value => key_of(value))
  ValueSet { keys: Set.of(keys), has_times: keys.any(key => key is :time(_)) }
}

pub fn ValueSet.has(self, value: Value) -> Bool { key_of(value) is some(key) and @keys.has(key) }

// A null has no key, since it's equal to nothing.
fn key_of(value: Value) -> Key? {
  match value {
    :null => none
    :bool(bool) => Key.bool(bool)
    :int(int) => Key.int(int)
    :decimal(number) => if number.int() is some(int) {
      Key.int(int)
    } else {
      Key.other_number(number.text())
    }
    :text(text) => Key.text(text)
    :date(date) => Key.time(date.start_of_day())
    :time(moment) => Key.time(moment)
    :float(_) => panic("numbers are read as ints or decimals")
  }
}
