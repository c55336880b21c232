// The textures of one's own that something else was opened over. Undo isn't enough to keep them,
// since it lasts only until a reload or a change in another tab.
import page
import storage
import widgets/dialog
import widgets/toasts
import ../../graph/recipe { Recipe }
import ../files

// Two entries may have the same label, and another tab may shift them, so each is known by its id.
// Its work is none if that can't be read.
pub data Entry { key id: Text, work: Recipe? }

pub fn Entry.label(self) -> Text {
  work = @work else return "Unreadable texture, to download"
  "{work.name}, seed {work.seed}, {work.graph.nodes.size.with_noun("box", "boxes")}"
}

const folder = "earlier"

// An id begins with the time, so the ids sort by age.
live records = storage.records<Recipe>(folder)

live ids = @records.all.keys() + @records.unreadable
pub live newest_first = @ids.sorted().reversed().map(id => Entry { id, work: @records.all.get(id) })

// This has to be the very file in which `storage.records` stores a record. `keep` writes it, and
// `download_unread` reads it, since the records can't say when one is on disk, or give its text.
fn file_of(id: Str) -> Text { "{folder}/{id}" }

// Returns whether the work is on disk.
pub fn keep(work: Recipe) -> Bool {
  claim not result or Storage.get_file returned :found(_) or Storage.set_file returned true

  await until not @records.is_loading
  id = if @newest_first.first_where(entry => entry.work == work) is some(listed) {
    listed.id
  } else {
    "{Clock.now().ms().zero_pad(15)} {page.uuid()}"
  }

  if await Storage.get_file(file_of(id)) is :found(_) { return true }

  // A record is listed as soon as it's set, even if it's never stored. So its file is written
  // first.
  file = Files.from_bytes("recipe.json", "application/json", work.to_json())
  if not await Storage.set_file(file_of(id), file) { return false }
  @records.set(id, work)
  true
}

pub action ask_to_remove(entry: Entry) {
  skip if running

  is_sure = await dialog.confirm(
    "Remove “{entry.label()}”?",
    detail: "It will be gone from your earlier textures for good.",
    accept: "Remove",
    is_destructive: true,
  )
  if is_sure { @records.remove(entry.id) }
}

pub action download_unread(entry: Entry) {
  overlap if running

  if await Storage.get_file(file_of(entry.id)) is :found(file)
      and await Files.read_bytes(file) is some(text) {
    files.save_unread(text)
  } else {
    toasts.show("That couldn't be downloaded. Try reloading the page.", kind: :error)
  }
}
