// The recipe that's being edited.
import ../examples { examples }
import ../graph/recipe { Recipe }

pub var recipe = examples[0]

pub fn open(other: Recipe) { @recipe = other }
