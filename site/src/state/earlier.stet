// The textures of one's own that something else was opened over. Undo isn't enough to keep them,
// since it lasts only until a reload or a change in another tab.
import page
import storage
import ../graph/recipe { Recipe }

// A key begins with the time, so the keys sort by age.
live kept = storage.records<Recipe>("earlier")

pub live newest_first = @kept.all.keys().sorted().reversed().filter_map(key => @kept.all.get(key))

pub fn keep(work: Recipe) {
  if @newest_first.has(work) { return }
  @kept.set("{Clock.now().ms().zero_pad(15)} {page.uuid()}", work)
}
