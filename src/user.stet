// Whose event it is.
import json

// A JSON string may have half a character, such as \ud800, where a Text can only have U+FFFD. So
// `json` is what tells users apart and is written, and `text` only puts them in order.
pub data User { text: Text, json: Text }
  where not text.is_empty()  // Logs give that id to everyone who isn't signed in.

pub User is Ordered

pub fn User.new(text: Str) -> User { User { text, json: json.quote(text) } }
