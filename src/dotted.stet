// Keeps a condition's dotted fields whole.
//
// `filters` reads `a.b != 1` as `a.any(b != 1)`, and gives both the same tree. Here they differ:
// the first is true if there's no `a`, and the second is false. So each dotted field is rewritten
// as one name in backticks before the library reads it, and is taken apart when it's looked up.
import scan { Scanner }

// What stands between the steps of such a name. A name in backticks may have a dot of its own, but
// a command line can't hold a NUL.
pub const separator = '\0'

// Rewrites each dotted field as one name. `filters` has to have accepted the condition.
pub fn join_steps(condition: Str) -> Text {
  var scanner = scan.new(condition), joined = ""
  while scanner.peek() is some(first) {
    start = scanner.offset()
    if first is '"' | '\'' {
      _ = read_quoted(edit scanner)
    } else if first is '-' | '0'..='9' {
      // A number, a date or a time.
      _ = scanner.eat_chars_while(c => is_in_word(c) or c is '+' | '-' | '.' | ':')
    } else if first is '^' | '`' or is_in_word(first) {
      if read_dotted(edit scanner) is some(field) {
        joined.add(field)
        continue
      }
    } else {
      _ = scanner.next()
    }

    joined.add(scanner.text_since(start))
  }

  joined
}

// Returns such a name with dots between its steps, as a log may have it.
pub fn whole_name(joined: Str) -> Text { joined.replace("\0", ".") }

// Reads a field or a keyword. Returns it as one name, or none if it has no dot.
fn read_dotted(edit scanner: Scanner) -> Text? {
  var carets = ""
  while scanner.eat_token("^") { carets.add("^") }

  var steps: List<Text> = [read_step(edit scanner)]
  while scanner.eat_token(".") { steps.push(read_step(edit scanner)) }
  if steps.size == 1 { return none }

  // Only `any` can come between a dot and a parenthesis.
  is_any = scanner.skip_to_token() == '('
  if is_any { _ = steps.pop() }
  "{carets}`{steps.join("{separator}")}`{if is_any { ".any" } else { "" }}"
}

fn read_step(edit scanner: Scanner) -> Text {
  if scanner.skip_to_token() == '`' { return read_quoted(edit scanner) }
  scanner.eat_chars_while(is_in_word)
}

// Returns what's between the quotes, with its escapes as they're written.
fn read_quoted(edit scanner: Scanner) -> Text {
  quote = scanner.next()
  var inside = ""
  while scanner.next() is some(c) and c != quote {
    inside.push_char(c)
    if c == '\\' and scanner.next() is some(escaped) { inside.push_char(escaped) }
  }

  inside
}

fn is_in_word(c: Char) -> Bool { c is 'a'..='z' | 'A'..='Z' | '0'..='9' | '_' or Int(c) > 127 }
