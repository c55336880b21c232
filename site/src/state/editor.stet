// The recipe that's being edited, and every way of changing it.
import storage
import extra/undo
import widgets/dialog
import widgets/toasts
import ../examples { blank, examples }
import ../graph/graph { Gap, Graph, Refusal }
import ../graph/node { Id, Inlet, Node, RecipeSeed, final_id, largest_seed }
import ../graph/recipe { Recipe }
import ../graph/seams
import ../room
import ../words
import ./earlier
import ./typing
import ./unread

// Only the :unsent area outlasts a crash. Older versions of the page kept the recipe in :local.
live kept =
  storage.slot("recipe", examples[0], area: :unsent, on.outside_change: follow_other_tab())

live kept_by_old_page = storage.slot("recipe", examples[0])

pub var recipe = @kept.found else @kept_by_old_page.value
var history = undo.History<Recipe>.new()
var selected_id: Id? = none

// While this node's slider is being dragged, all of its changes make one step to undo.
var tuning: Id? = none

pub live selected = @recipe.graph.get(try @selected_id)
pub live verdicts = seams.verdicts(@recipe.graph)
pub live has_final_tile = @recipe.graph.is_supplied(Inlet { node: final_id, socket: 0 })
live is_own_work = not examples.has(@recipe) and @recipe != blank
pub live can_undo = @history.can_undo()
pub live can_redo = @history.can_redo()

pub fn select(id: Id?) { @selected_id = id }

// Returns whether it was opened.
pub fn open(other: Recipe) -> Bool {
  while @is_own_work and other != @recipe {
    work = copy @recipe
    is_kept = await earlier.keep(work)
    if not is_kept and not await agrees_to_risk(work) { return false }

    // An edit or another tab may have changed it meanwhile.
    if @recipe != work { continue }
    if is_kept {
      toasts.show("The texture that you had is kept under Examples. Undo also brings it back.")
    }

    break
  }

  commit(other)
  select(none)
  true
}

fn agrees_to_risk(work: Recipe) -> Bool {
  await dialog.confirm(
    "Your texture can't be kept",
    detail: "The browser's storage is full or blocked. If you open something over “{work.name}”, "
      + "only Undo can bring it back, until you reload. To save it as a file first, cancel.",
    accept: "Open anyway",
    is_destructive: true,
  )
}

pub fn rename(name: Str) { commit(Recipe { ..@recipe, name }) }

fn set_seed(seed: RecipeSeed) { commit(Recipe { ..@recipe, seed }) }

pub fn enter_seed(typed: Str) {
  set_seed(typing.seed_in(typed) else return toasts.show(words.seed_rule, kind: :warning))
}

pub fn shuffle_seed() {
  set_seed((@recipe.seed + 1 + Random.below(largest_seed)) % (largest_seed + 1))
}

// Changes a node's settings. Further changes join the same step, until `settle` is called.
pub fn tune(changed: Node) {
  if @recipe.graph.get(changed.id) == changed { return }
  var graph = @recipe.graph
  graph.replace(changed) catch _ { panic("settings can't break a wire") }
  commit(Recipe { ..@recipe, graph }, joins_last_step: @tuning == changed.id)
  @tuning = changed.id
}

pub fn settle() { @tuning = none }

pub fn mend(id: Id) {
  node = @recipe.graph.get(id) else return
  change_graph(graph => graph.replace(Node { ..node, op: node.op.mended() }))
  select(id)
}

pub fn add(node: Node) -> Id? {
  var added: Id? = none
  change_graph(graph => added = graph.add(node))
  added
}

pub fn insert(node: Node, gap: Gap) -> Id? {
  var inserted: Id? = none
  change_graph(graph => {
    id = graph.insert(node, gap)
    graph = Graph.of(room.made_for(id, graph.nodes))
    inserted = id
  })

  inserted
}

pub fn remove_selected() {
  node = @selected else return
  if node.id == final_id { return }
  change_graph(graph => graph.remove(node.id))
  select(none)
}

pub fn switch_selected() {
  node = @selected else return
  change_graph(graph => graph.replace(node.switched()))
}

pub fn move_by(id: Id, x: Int, y: Int) {
  var node = @recipe.graph.get(id) else return
  node.move_by(x, y)
  change_graph(graph => graph.replace(node))
}

// If the wire was pulled out of another socket and is refused here, it goes back there.
pub fn connect(from: Id, to: Inlet, lifted: Inlet? = none) {
  change_graph(graph => {
    if lifted is some(inlet) { graph.disconnect(inlet) }
    graph.connect(from, to)
  })
}

pub fn disconnect(inlet: Inlet) { change_graph(graph => graph.disconnect(inlet)) }

pub fn step_back() {
  @history.undo(edit @recipe)
  @kept.set(@recipe)
  settle()
}

pub fn step_forward() {
  @history.redo(edit @recipe)
  @kept.set(@recipe)
  settle()
}

fn change_graph(change: fn(edit Graph) fails Refusal) {
  var graph = @recipe.graph
  change(edit graph) catch refusal { return toasts.show(words.refusal(refusal), kind: :warning) }

  commit(Recipe { ..@recipe, graph })
}

fn commit(next: Recipe, joins_last_step: Bool = false) {
  settle()
  if next == @recipe { return }
  if not joins_last_step { @history.record(@recipe) }
  @recipe = next
  @kept.set(next)
}

// The history is cleared, or Undo here would erase the work that was done there.
fn follow_other_tab() {
  @recipe = @kept.found else return
  @history.clear()
  settle()
}

// A slot doesn't give out a text that it can't read, or say when one comes. That may happen after
// the page has opened, from another tab or as what a crash had taken.
var text_found = kept_text()
live other_tabs = storage.watch("recipe", on.outside_change: @text_found = kept_text())

live is_unreadable =
  @kept.is_unreadable or (@kept.found is none and @kept_by_old_page.is_unreadable)

fn kept_text() -> Text? {
  Storage.get(:unsent, "recipe") else Storage.get(:local, "recipe")
}

task report_unread_recipe {
  run while @is_unreadable
  restart on @text_found

  if kept_text() is some(text) { unread.offer(text) }
}
