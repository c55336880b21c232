import widgets/dialog
import widgets/toasts
import ../state/editor
import ../state/files
import ../state/pictures
import ../texture/plane { Side }
import ../words
import ./tiles { Tiles }

const sides: [Side] = [256, 512, 1024, 2048]

var side: Side = 1024

pub view SaveDialog(on.close) {
  var name = editor.recipe.name

  // A dropped file or another tab may put another recipe in this one's place.
  task follow_name {
    restart on editor.recipe.name

    @name = editor.recipe.name
  }

  action save() {
    skip if running

    editor.rename(@name)
    if await files.save_tile(editor.recipe, @side) {
      await on.close()
    } else {
      toasts.show("The tile couldn't be drawn. Try reloading the page.", kind: :error)
    }
  }

  fn cancel() {
    save.stop()
    on.close()
  }

  <dialog.Dialog aria-label="Save the tile" on.close={cancel()}>
    <form on.submit={save()}>
      <h2>"Save the tile"</h2>
      <div class="choices">
        <div class="tile"><Tiles picture={pictures.final_tile} label="The final tile"/></div>
        <label>"Name" <input value={edit @name}/></label>
        <label>
          "Size"
          <select value={edit @side}>
            for choice in sides {
              <option value={choice}>"{choice} × {choice} pixels"</option>
            }
          </select>
        </label>
      </div>
      if words.report(editor.final_verdict).warning is some(warning) {
        <p class="alert {warning.tone}">{warning.text}</p>
      }
      <p class="muted">
        "The recipe is saved inside the picture. Open the picture here to go on editing it."
      </p>
      <footer>
        <button type="button" class="ghost" on.click={cancel()}>"Cancel"</button>
        <button
          type="button"
          disabled={save.running}
          on.click={
            editor.rename(@name)
            files.save_recipe(editor.recipe)
            on.close()
          }
        >
          "Recipe only"
        </button>
        <button class="primary" aria-busy={save.running}>
          if save.running { "Drawing…" } else { "Save PNG" }
        </button>
      </footer>
    </form>
  </dialog.Dialog>
}
