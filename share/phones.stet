// What the search and an import's warnings compare of a phone number.
import unicode

// The digits of any script, written as 0 to 9, with everything else left out.
pub fn digits_of(text: Str) -> Text {
  var digits = ""
  for character in text.chars {
    if unicode.digit_value(character) is some(digit) { digits.add("{digit}") }
  }

  digits
}
