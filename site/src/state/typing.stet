import browser

// A field hands over its number when it's left, but not when it's removed. So call this ahead of
// anything that may remove one without taking the focus, such as a touch.
pub fn finish() {
  if document.active_element?.as<HTMLInputElement>() is some(field) { field.blur() }
}
