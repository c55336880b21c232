// Opens an example, a file's recipe or an earlier texture. If that replaces one's own work, the
// work is first kept among the earlier textures, or else the page asks.
import widgets/dialog
import widgets/toasts
import ../../examples { blank, examples }
import ../../graph/recipe { Recipe }
import ../camera
import ../editor
import ./earlier

live is_own_work = not examples.has(editor.recipe) and editor.recipe != blank

pub action open(other: Recipe) {
  queue if running

  while @is_own_work and other != editor.recipe {
    work = copy editor.recipe
    is_kept = await earlier.keep(work)
    if not is_kept and not await agrees_to_risk(work) { return }

    // An edit or another tab may have changed it meanwhile.
    if editor.recipe != work { continue }
    if is_kept {
      toasts.show("The texture that you had is kept under Examples. Undo also brings it back.")
    }

    break
  }

  editor.replace_recipe(other)
  camera.fit()
}

fn agrees_to_risk(work: Recipe) -> Bool {
  await dialog.confirm(
    "Your texture can't be kept",
    detail: "The browser's storage is full or blocked. If you open something over “{work.name}”, "
      + "only Undo can bring it back, until you reload. To save it as a file first, cancel.",
    accept: "Open anyway",
    is_destructive: true,
  )
}
