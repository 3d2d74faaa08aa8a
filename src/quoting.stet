// Writes keys and labels so that they stay on one line, and can't end their own quotes.

pub fn quoted(text: Str) -> Text { "\"{escaped(text)}\"" }

// Ordinary text is left bare. Text that starts with # could pass for a keyless node.
pub fn quoted_if_odd(text: Str) -> Text {
  if text.is_empty() or text.starts_with("#") or escaped(text) != text {
    quoted(text)
  } else {
    text
  }
}

fn escaped(text: Str) -> Text {
  var out = ""
  for char in text.chars {
    match char {
      '"' | '\\' => out.add("\\{char}")
      '\n' => out.add("\\n")
      _ if char.is_unsafe_to_print() => out.add("\\u\{{Int(char).hex(1)}}")
      else => out.push_char(char)
    }
  }

  out
}
