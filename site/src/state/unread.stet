// Work that the browser kept and this page can't read, which its owner may yet be able to rescue.
import widgets/toasts

// This holds on to the text, since the next edit replaces it in the browser.
pub action offer(text: Text) {
  skip if running

  // A toast goes when its button is pressed, so it's shown again until it's dismissed.
  while await toasts.show_with_button(
    "The texture that this browser kept couldn't be read.",
    "Download its text",
    kind: :warning,
    duration: 0s,
  ) {
    download(text)
  }
}

pub fn download(text: [u8]) {
  Files.download(Files.from_bytes("unread-recipe.txt", "text/plain", text))
}
