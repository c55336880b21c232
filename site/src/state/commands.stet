// What the toolbar and the keyboard can both do.
import page
import widgets/shortcuts { Command }
import ./adding
import ./camera
import ./dragging
import ./editor

pub type Action = undo | redo | duplicate | delete | bypass | reseed | fit | save | help

pub const commands: List<Command<Action>> = [
  Command { id: :undo, label: "Undo", keys: "mod+z" },
  Command { id: :redo, label: "Redo", keys: "mod+shift+z" },
  Command { id: :duplicate, label: "Duplicate the box", keys: "d" },
  Command { id: :delete, label: "Delete the box", keys: "delete" },
  Command { id: :bypass, label: "Bypass the box, or switch it back on", keys: "b" },
  Command { id: :reseed, label: "Try another seed", keys: "r" },
  Command { id: :fit, label: "Show the whole graph", keys: "f" },
  Command { id: :save, label: "Save the tile", keys: "mod+s" },
  Command { id: :help, label: "Show this list", keys: "?" },
]

// A Mac's delete key is a backspace.
const unlisted: List<Command<Action>> = [Command { id: :delete, label: "", keys: "backspace" }]

pub type Dialog = save | help

pub var open_dialog: Dialog? = none
var listener = shortcuts.Listener()

pub fn hear(key: KeyEvent) {
  // A plain key is meant for an open menu, even if that has no use for it.
  if page.exists("[role=menu]") and not key.ctrl and not key.meta { return }
  if @listener.press(key, commands + unlisted) is some(chosen) { run(chosen) }
}

pub fn run(chosen: Action) {
  // What's being dragged may be about to vanish.
  dragging.cancel()
  name = editor.recipe.name
  match chosen {
    :undo => editor.step_back()
    :redo => editor.step_forward()
    :duplicate => adding.duplicate_selected()
    :delete => editor.remove_selected()
    :bypass => editor.toggle_bypass_of_selected()
    :reseed => editor.shuffle_seed()
    :fit => camera.fit()
    :save => @open_dialog = :save
    :help => @open_dialog = :help
  }

  // Undoing an Open brings back another recipe, whose boxes may be out of view.
  if editor.recipe.name != name { camera.fit() }
}

pub fn close_dialog() { @open_dialog = none }
