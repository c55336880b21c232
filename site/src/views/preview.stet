// The final tile in a grid, and whether it's guaranteed to repeat.
import icons
import ../graph/node { Node, final_id }
import ../state/adding
import ../state/editor
import ../state/pictures
import ../words
import ./icon_button { IconButton }
import ./tiles { Tiles }
import ./wallpaper { Wallpaper }

var repeats = 2
var shows_edges = false
var fills_window = false

pub view Preview() {
  <section aria-label="Preview">
    <header>
      <h2>"Preview"</h2>
      <div class="segmented" role="group" aria-label="Tiles in the grid">
        for count in [1, 2, 3, 5] {
          <button class="small" aria-pressed={@repeats == count} on.click={@repeats = count}>
            "{count}×{count}"
          </button>
        }
      </div>
      <IconButton
        label="Mark the tiles' edges"
        icon={icons.frame}
        aria-pressed={@shows_edges}
        on.click={@shows_edges = not @shows_edges}
      />
      <IconButton label="Fill the window" icon={icons.maximize_2} on.click={@fills_window = true}/>
    </header>
    if @fills_window and pictures.final_tile is some(picture) {
      <Wallpaper picture={picture} on.close={@fills_window = false}/>
    }
    <div class="grid">
      <Tiles picture={pictures.final_tile} label="The final tile, repeated" repeats={@repeats}/>
      if @shows_edges { <Edges repeats={@repeats}/> }
    </div>
    <div class="verdict" role="status">
      if editor.verdicts.get(final_id) is some(:seamed(culprit)) {
        <Blame culprit={culprit}/>
      } else if editor.verdicts.get(final_id) is some(:healed(culprit)) {
        <div class="alert healed">
          <strong>{words.healed}</strong>
          <p>{words.healed_advice(culprit)}</p>
        </div>
      } else if editor.has_final_tile {
        <div class="alert success">
          <strong>"Guaranteed to repeat cleanly."</strong>
          <p>"No box leaves a seam that reaches the final tile, whatever the seed."</p>
        </div>
      } else {
        <div class="alert">
          <strong>"There's no tile yet."</strong>
          <p>"Drag a wire from the socket on the right of any box to the final tile."</p>
        </div>
      }
    </div>
  </section>
}

view Edges(repeats: Int) {
  <svg class="edges" viewBox="0 0 {repeats} {repeats}" aria-hidden="true">
    for line in 1..repeats {
      <path d="M {line} 0 V {repeats} M 0 {line} H {repeats}"/>
    }
  </svg>
}

view Blame(culprit: Node) {
  <div class="alert danger">
    <strong>"{culprit.name()} breaks the guarantee."</strong>
    <div class="remedies">
      <button class="small" on.click={editor.mend(culprit.id)}>"Mend it"</button>
      <button class="small" on.click={adding.insert(:heal, :after(culprit.id))}>"Heal it"</button>
    </div>
    <p>{words.flaw(culprit) else ""}</p>
  </div>
}
