// Helpers for the words that the package prints.

// Joins items as in "a, b and c".
pub fn listed(items: [Text]) -> Text {
  if items.size < 2 { return items.join("") }
  "{items[..items.size - 1].join(", ")} and {items[items.size - 1]}"
}

// Writes a key or a label so that it stays on one line, and can't end its own quotes.
pub fn quoted(text: Str) -> Text { "\"{escaped(text)}\"" }

// Ordinary text is left bare. Text that starts with # could pass for a keyless node.
pub fn quoted_if_odd(text: Str) -> Text {
  if text.is_empty() or text.starts_with("#") or escaped(text) != text {
    quoted(text)
  } else {
    text
  }
}

fn escaped(text: Str) -> Text {
  var out = ""
  for char in text.chars {
    match char {
      '"' | '\\' => out.add("\\{char}")
      '\n' => out.add("\\n")
      _ if char.is_unsafe_to_print() => out.add("\\u\{{Int(char).hex(1)}}")
      else => out.push_char(char)
    }
  }

  out
}
