// The final tile in a grid, and whether it's guaranteed to repeat.
import icons
import ../state/adding
import ../state/editor
import ../state/pictures
import ../words { Report }
import ./icon_button { IconButton }
import ./tiles { Tiles }
import ./wallpaper { Wallpaper }

var repeats = 2
var shows_edges = false
var fills_window = false

pub view Preview() {
  <section aria-label="Preview">
    <header>
      <h2>"Preview"</h2>
      <div class="segmented" role="group" aria-label="Tiles in the grid">
        for count in [1, 2, 3, 5] {
          <button class="small" aria-pressed={@repeats == count} on.click={@repeats = count}>
            "{count}×{count}"
          </button>
        }
      </div>
      <IconButton
        label="Mark the tiles' edges"
        icon={icons.frame}
        aria-pressed={@shows_edges}
        on.click={@shows_edges = not @shows_edges}
      />
      <IconButton label="Fill the window" icon={icons.maximize_2} on.click={@fills_window = true}/>
    </header>
    if @fills_window and pictures.final_tile is some(picture) {
      <Wallpaper picture={picture} on.close={@fills_window = false}/>
    }
    <div class="grid">
      <Tiles picture={pictures.final_tile} label="The final tile, repeated" repeats={@repeats}/>
      if @shows_edges { <Edges repeats={@repeats}/> }
    </div>
    <div class="verdict" role="status"><Verdict report={words.report(editor.final_verdict)}/></div>
  </section>
}

view Edges(repeats: Int) {
  <svg class="edges" viewBox="0 0 {repeats} {repeats}" aria-hidden="true">
    for line in 1..repeats {
      <path d="M {line} 0 V {repeats} M 0 {line} H {repeats}"/>
    }
  </svg>
}

view Verdict(report: Report) {
  <div class="alert {report.headline.tone}">
    <strong>{report.headline.text}</strong>
    if report.to_mend is some(culprit) {
      <div class="remedies">
        <button class="small" on.click={editor.mend(culprit)}>"Mend it"</button>
        <button class="small" on.click={adding.insert(:heal, :after(culprit))}>"Heal it"</button>
      </div>
    }
    <p>{report.detail}</p>
  </div>
}
