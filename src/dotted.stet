// Finds the field that a dotted name means, for an option such as --user-field or for a condition.
//
// Logs write `user.id` both as one name and as an object's member. So both ways of finding it try
// the whole name first, and then its steps. They differ at a list. An option needs one value, so
// its field is missing there, while a condition goes through the list and tests each of its
// objects.
import json { Node }
import scan { Scanner }

// What stands between the steps of a condition's name. A name in backticks may have a dot of its
// own, but a command line can't hold a NUL.
pub const separator = '\0'
const separator_text = "{separator}"

// Finds an option's field. Unlike `any_found`, it doesn't go through a list.
pub fn find(object: Node, name: Str) -> Node {
  if object.get(name) is some(member) { return member }
  var node = object
  for step in name.split('.') { node = node.at(step) }
  node
}

// Tests what a condition's field leads to, once `join_steps` has made it one name. That's what
// `find` would give, except that there's a node for each object of a list that the steps go
// through, and none if a step on the way has no objects.
pub fn any_found(object: Node, joined: Str, test: fn(Node) -> Bool) -> Bool {
  if joined.has(separator) and object.get(joined.replace(separator_text, ".")) is some(member) {
    return test(member)
  }

  any_below(object, joined, test)
}

fn any_below(object: Node, steps: Str, test: fn(Node) -> Bool) -> Bool {
  (step, after) = steps.cut(separator)
  rest = after else return test(object.at(step))
  objects_in(object.at(step)).any(inner => any_below(inner, rest, test))
}

pub fn objects_in(node: Node) -> List<Node> {
  match node.value() {
    :object(_) => [node]
    :list(items) => items.filter(item => item.value() is :object(_))
    else => []
  }
}

// ## Keeping a condition's dotted fields whole

// `filters` reads `a.b != 1` as `a.any(b != 1)`, and gives both the same tree. Here they differ:
// the first is true if there's no `a`, and the second is false. So this rewrites each dotted field
// as one name in backticks, before the library reads it. `filters` has to have accepted the
// condition.
pub fn join_steps(condition: Str) -> Text {
  var scanner = scan.new(condition), joined = ""
  while scanner.peek() is some(first) {
    start = scanner.offset()
    if first is '"' | '\'' {
      _ = read_quoted(edit scanner)
    } else if first is '-' | '0'..='9' {
      // A number, a date or a time.
      _ = scanner.eat_chars_while(c => is_in_word(c) or c is '+' | '-' | '.' | ':')
    } else if first is '^' | '`' or is_in_word(first) {
      if read_dotted(edit scanner) is some(field) {
        joined.add(field)
        continue
      }
    } else {
      _ = scanner.next()
    }

    joined.add(scanner.text_since(start))
  }

  joined
}

// Reads a field or a keyword. Returns it as one name, or none if it has no dot.
fn read_dotted(edit scanner: Scanner) -> Text? {
  var carets = ""
  while scanner.eat_token("^") { carets.add("^") }

  var steps: List<Text> = [read_step(edit scanner)]
  while scanner.eat_token(".") { steps.push(read_step(edit scanner)) }
  if steps.size == 1 { return none }

  // Only `any` can come between a dot and a parenthesis.
  is_any = scanner.skip_to_token() == '('
  if is_any { _ = steps.pop() }
  "{carets}`{steps.join(separator_text)}`{if is_any { ".any" } else { "" }}"
}

fn read_step(edit scanner: Scanner) -> Text {
  if scanner.skip_to_token() == '`' { return read_quoted(edit scanner) }
  scanner.eat_chars_while(is_in_word)
}

// Returns what's between the quotes, with its escapes as they're written.
fn read_quoted(edit scanner: Scanner) -> Text {
  quote = scanner.next()
  var inside = ""
  while scanner.next() is some(c) and c != quote {
    inside.push_char(c)
    if c == '\\' and scanner.next() is some(escaped) { inside.push_char(escaped) }
  }

  inside
}

fn is_in_word(c: Char) -> Bool { c is 'a'..='z' | 'A'..='Z' | '0'..='9' | '_' or Int(c) > 127 }
