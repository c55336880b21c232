import json { Json }
import ../png
import ./graph { Graph }
import ./node { RecipeSeed }

// All that's needed to make a tile again, and to go on editing it.
pub data Recipe { name: Text, seed: RecipeSeed, graph: Graph }

pub Recipe is Json { is_saved = true }

pub fn Recipe.to_json(self) -> Text { json.encode(self) }

// Reads a recipe by itself, or from inside a tile that was saved with one.
pub fn from_file(file: [u8]) -> Recipe? {
  json.try_decode<Recipe>(try (png.note_in(file) else file).utf8())
}

// The name, without the marks that a file's name can't have.
pub fn Recipe.file_stem(self) -> Text {
  var plain = ""
  for letter in @name.first_bytes(100).lower_ascii().chars {
    is_safe = letter is 'a'..='z' | '0'..='9' or Int(letter) > 127
    plain.push_char(if is_safe { letter } else { ' ' })
  }

  if plain.is_blank() { "texture" } else { plain.words().list().join("-") }
}
