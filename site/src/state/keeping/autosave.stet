// Keeps the open recipe in the browser, and offers its text to be rescued if that can't be read.
import storage
import widgets/toasts
import ../../examples { examples }
import ../../graph/recipe { Recipe }
import ../files

const key = "recipe"

// `on.outside_change` is given each recipe that another tab saves, or that a crash had taken.
pub helper open_recipe(on.outside_change: Recipe) {
  // Only the :unsent area outlasts a crash. Older versions of the page kept the recipe in :local.
  live slot = storage.slot(key, examples[0], area: :unsent, on.outside_change: pass_on())
  live older_slot = storage.slot(key, examples[0])

  pub fn load() -> Recipe { @slot.found else @older_slot.value }

  pub fn save(recipe: Recipe) { @slot.set(recipe) }

  fn pass_on() { on.outside_change(@slot.found else return) }

  // A slot doesn't give out a text that it can't read, or say when one comes. That may happen after
  // the page has opened, from another tab or as what a crash had taken.
  var text_found = stored_text()
  live other_tabs = storage.watch(key, on.outside_change: @text_found = stored_text())
  live is_unreadable = @slot.is_unreadable or (@slot.found is none and @older_slot.is_unreadable)

  task report_unread {
    run while @is_unreadable
    restart on @text_found

    if stored_text() is some(text) { offer_unread(text) }
  }
}

fn stored_text() -> Text? { Storage.get(:unsent, key) else Storage.get(:local, key) }

// This holds on to the text, since the next edit replaces it in the browser.
action offer_unread(text: Text) {
  skip if running

  // A toast goes when its button is pressed, so it's shown again until it's dismissed.
  while await toasts.show_with_button(
    "The texture that this browser kept couldn't be read.",
    "Download its text",
    kind: :warning,
    duration: 0s,
  ) {
    files.save_unread(text)
  }
}
