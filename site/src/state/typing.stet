import browser
import locale
import unicode
import ../graph/node { RecipeSeed }

// A field hands over its number when it's left, but not when it's removed. So call this ahead of
// anything that may remove one without taking the focus, such as a touch.
pub fn finish() {
  if document.active_element?.as<HTMLInputElement>() is some(field) { field.blur() }
}

// Reads digits in any script, either plain or grouped as the reader's language groups them.
pub fn seed_in(typed: Str) -> RecipeSeed? {
  text = unicode.trim(typed)
  var digits = "", is_plain = true
  for char in (text.strip_prefix("+") else text).chars {
    if unicode.digit_value(char) is some(digit) { digits.add("{digit}") } else { is_plain = false }
  }

  seed = try RecipeSeed.of(try digits.to_int())
  if is_plain or text == locale.number(seed) { seed } else { none }
}
