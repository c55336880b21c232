// The textures of one's own that something else was opened over. Undo isn't enough to keep them,
// since it lasts only until a reload or a change in another tab.
import page
import storage
import widgets/dialog
import ../graph/recipe { Recipe }

// Two entries may have the same label, and another tab may shift them, so each is known by its id.
pub data Entry { key id: Text, work: Recipe }

pub fn Entry.label(self) -> Text {
  "{@work.name}, seed {@work.seed}, {@work.graph.nodes.size.with_noun("box", "boxes")}"
}

// An id begins with the time, so the ids sort by age.
live kept = storage.records<Recipe>("earlier")

pub live newest_first =
  @kept.all.keys().sorted().reversed().filter_map(id => Entry { id, work: try @kept.all.get(id) })

pub fn keep(work: Recipe) {
  if @newest_first.any(entry => entry.work == work) { return }
  @kept.set("{Clock.now().ms().zero_pad(15)} {page.uuid()}", work)
}

pub action ask_to_remove(entry: Entry) {
  skip if running

  is_sure = await dialog.confirm(
    "Remove “{entry.label()}”?",
    detail: "It will be gone from your earlier textures for good.",
    accept: "Remove",
    is_destructive: true,
  )
  if is_sure { @kept.remove(entry.id) }
}
