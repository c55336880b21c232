import site
import ./examples { examples }
import ./graph/node { final_id }
import ./state/editor
import ./state/pictures
import ./views/tiles { Tiles }

const config = site.Config { base: "./", wasm: ["site/src/painter"] }

view Page() {
  <main class="flow">
    <div class="row">
      for example in examples key example.name {
        <button on.click={editor.open(example)}>{example.name}</button>
      }
    </div>
    <Tiles picture={pictures.drafts.get(final_id)} label="The final tile, repeated" repeats={2}/>
  </main>
}
