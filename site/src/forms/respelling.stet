import unicode

// A number that's typed or pasted may have another script's digits and signs, or invisible marks.
pub fn respelled(typed: Str) -> Text {
  var plain = ""
  for char in typed.chars {
    match char {
      '٫' | '．' => plain.add(".")
      '，' => plain.add(",")
      '−' | '－' => plain.add("-")
      '＋' => plain.add("+")
      _ if unicode.digit_value(char) is some(digit) => plain.add("{digit}")
      else => if not unicode.is_default_ignorable(char) { plain.push_char(char) }
    }
  }

  plain
}
