// The textures of one's own that something else was opened over. Undo isn't enough to keep them,
// since it lasts only until a reload or a change in another tab.
import page
import storage
import widgets/dialog
import widgets/toasts
import ../graph/recipe { Recipe }
import ./unread

// Two entries may have the same label, and another tab may shift them, so each is known by its id.
// Its work is none if that can't be read.
pub data Entry { key id: Text, work: Recipe? }

pub fn Entry.label(self) -> Text {
  work = @work else return "Unreadable texture, to download"
  "{work.name}, seed {work.seed}, {work.graph.nodes.size.with_noun("box", "boxes")}"
}

// An id begins with the time, so the ids sort by age.
live kept = storage.records<Recipe>("earlier")

live ids = @kept.all.keys() + @kept.unreadable
pub live newest_first = @ids.sorted().reversed().map(id => Entry { id, work: @kept.all.get(id) })

pub fn keep(work: Recipe) {
  if @newest_first.any(entry => entry.work == work) { return }
  @kept.set("{Clock.now().ms().zero_pad(15)} {page.uuid()}", work)
}

pub action ask_to_remove(entry: Entry) {
  skip if running

  is_sure = await dialog.confirm(
    "Remove “{entry.label()}”?",
    detail: "It will be gone from your earlier textures for good.",
    accept: "Remove",
    is_destructive: true,
  )
  if is_sure { @kept.remove(entry.id) }
}

pub action download_unread(entry: Entry) {
  overlap if running

  if await Storage.get_file("earlier/{entry.id}") is :found(file)
      and await Files.read_bytes(file) is some(text) {
    unread.download(text)
  } else {
    toasts.show("That couldn't be downloaded. Try reloading the page.", kind: :error)
  }
}
