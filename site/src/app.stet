import site
import extra/panes { Pane, Panes }
import widgets/toasts
import widgets/tooltips
import ./state/files
import ./views/board { Board }
import ./views/inspector { Inspector }
import ./views/preview { Preview }
import ./views/save_dialog { SaveDialog }
import ./views/top_bar { TopBar }

const config = site.Config { base: "./", wasm: ["site/src/painter"] }

const layout = [
  Pane { label: "Graph", least: 200 },
  Pane { label: "Preview and settings", size: 360, least: 280 },
]

var is_narrow = false
var is_saving = false

task follow_window {
  loop {
    @is_narrow = Window.matches_media("(max-width: 760px)")
    await Window.wait_for(["resize"])
  }
}

view Page() {
  <div class="studio dark" on.drop={for file in event.files { files.open_file(file) }}>
    <TopBar on.save={@is_saving = true}/>
    <main>
      <Panes key={@is_narrow} panes={layout} is_stacked={@is_narrow}>
        view pane(index) {
          if index == 0 { <Board/> } else { <div class="side"><Preview/><Inspector/></div> }
        }
      </Panes>
    </main>
    if @is_saving { <SaveDialog on.close={@is_saving = false}/> }
    <toasts.ToastList/>
    <tooltips.Tooltips/>
  </div>
}
