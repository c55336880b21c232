import json { Json }
import ./graph { Graph }
import ./node { RecipeSeed }

// All that's needed to make a tile again, and to go on editing it.
pub data Recipe is Json { name: Text, seed: RecipeSeed, graph: Graph }
