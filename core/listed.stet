// A listing has text of the user's in it, for the variables and constants. These keep that text
// from changing what the lines mean.

// Bytes outside ASCII count as letters, as in θ₁.
const between_words = ascii_set_where(c => not (c.is_letter() or c.is_digit() or c == '_'))

// A name may be like q[2], p.x or cos(a).
const operators = between_words.without(".[]()")

// Puts brackets around anything but a single name, or a number without a sign, such as 1e-30.
pub fn as_operand(text: Str) -> Text {
  is_number = text.get(0) is some(first) and first.is_digit() and text.to_float() is not none
  if is_number or text.find_in(operators) is none { text } else { "({text})" }
}

// Returns the prefix with more underscores than any word of the texts has between it and a number.
pub fn unused_prefix(wanted: Str, texts: [Text]) -> Text {
  var underscores = 0
  for text in texts {
    for word in text.split_in(between_words) {
      suffix = word.strip_prefix(wanted) else continue
      number = suffix.trim_start_chars("_")
      if number.to_u64() is not none {
        underscores = max(underscores, suffix.size - number.size + 1)
      }
    }
  }

  wanted + "_".repeat(underscores)
}
