// The recipe that's being edited.
import ../examples { examples }
import ../graph/node { final_id }
import ../graph/recipe { Recipe }
import ../graph/seams

pub var recipe = examples[0]

pub live culprits = seams.culprits(@recipe.graph)
pub live has_final_tile = @recipe.graph.get(final_id)?.inputs[0] is not none

pub fn open(other: Recipe) { @recipe = other }
