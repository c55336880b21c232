// The recipe that's being edited, and every way of changing it.
import extra/undo
import widgets/toasts
import ../graph/graph { Gap, Graph, Refusal }
import ../graph/node { Id, Inlet, Node, RecipeSeed, final_id, largest_seed }
import ../graph/recipe { Recipe }
import ../graph/seams { Verdict }
import ../room
import ../words
import ./keeping/autosave
import ./typing

live saved = autosave.open_recipe(on.outside_change: follow_other_tab(value))

pub var recipe = @saved.load()
var history = undo.History<Recipe>.new()
var selected_id: Id? = none

// While this node's slider is being dragged, all of its changes make one step to undo.
var tuning: Id? = none

pub live selected = @recipe.graph.get(try @selected_id)
pub live verdicts = seams.verdicts(@recipe.graph)
live has_final_tile = @recipe.graph.is_supplied(Inlet { node: final_id, socket: 0 })
pub live final_verdict: Verdict? = if @has_final_tile { @verdicts.get(final_id) } else { none }
pub live can_undo = @history.can_undo()
pub live can_redo = @history.can_redo()

pub fn select(id: Id?) { @selected_id = id }

// This doesn't keep the recipe that it replaces, so open things through `opening.open`.
pub fn replace_recipe(other: Recipe) {
  commit(other)
  select(none)
}

pub fn rename(name: Str) { commit(Recipe { ..@recipe, name }) }

fn set_seed(seed: RecipeSeed) { commit(Recipe { ..@recipe, seed }) }

pub fn enter_seed(typed: Str) {
  set_seed(typing.seed_in(typed) else return toasts.show(words.seed_rule, kind: :warning))
}

pub fn shuffle_seed() {
  set_seed((@recipe.seed + 1 + Random.below(largest_seed)) % (largest_seed + 1))
}

// Changes a node's settings. Further changes join the same step, until `settle` is called.
pub fn tune(changed: Node) {
  if @recipe.graph.get(changed.id) == changed { return }
  var graph = @recipe.graph
  graph.replace(changed) catch _ { panic("settings can't break a wire") }
  commit(Recipe { ..@recipe, graph }, joins_last_step: @tuning == changed.id)
  @tuning = changed.id
}

pub fn settle() { @tuning = none }

pub fn mend(id: Id) {
  node = @recipe.graph.get(id) else return
  change_graph(graph => graph.replace(Node { ..node, op: node.op.mended() }))
  select(id)
}

pub fn add(node: Node) -> Id? {
  var added: Id? = none
  change_graph(graph => added = graph.add(node))
  added
}

pub fn insert(node: Node, gap: Gap) -> Id? {
  var inserted: Id? = none
  change_graph(graph => {
    id = graph.insert(node, gap)
    graph = Graph.of(room.made_for(id, graph.nodes))
    inserted = id
  })

  inserted
}

pub fn remove_selected() {
  node = @selected else return
  if node.id == final_id { return }
  change_graph(graph => graph.remove(node.id))
  select(none)
}

pub fn toggle_bypass_of_selected() {
  node = @selected else return
  change_graph(graph => graph.replace(node.with_bypass_toggled()))
}

pub fn move_by(id: Id, x: Int, y: Int) {
  var node = @recipe.graph.get(id) else return
  node.move_by(x, y)
  change_graph(graph => graph.replace(node))
}

// If the wire was pulled out of another socket and is refused here, it goes back there.
pub fn connect(from: Id, to: Inlet, lifted: Inlet? = none) {
  change_graph(graph => {
    if lifted is some(inlet) { graph.disconnect(inlet) }
    graph.connect(from, to)
  })
}

pub fn disconnect(inlet: Inlet) { change_graph(graph => graph.disconnect(inlet)) }

pub fn step_back() {
  @history.undo(edit @recipe)
  @saved.save(@recipe)
  settle()
}

pub fn step_forward() {
  @history.redo(edit @recipe)
  @saved.save(@recipe)
  settle()
}

fn change_graph(change: fn(edit Graph) fails Refusal) {
  var graph = @recipe.graph
  change(edit graph) catch refusal { return toasts.show(words.refusal(refusal), kind: :warning) }

  commit(Recipe { ..@recipe, graph })
}

fn commit(next: Recipe, joins_last_step: Bool = false) {
  settle()
  if next == @recipe { return }
  if not joins_last_step { @history.record(@recipe) }
  @recipe = next
  @saved.save(next)
}

// The history is cleared, or Undo here would erase the work that was done there.
fn follow_other_tab(changed: Recipe) {
  @recipe = changed
  @history.clear()
  settle()
}
