import site
import extra/panes { Pane, Panes }
import widgets/dialog
import widgets/toasts
import widgets/tooltips
import ./state/commands
import ./state/files
import ./state/typing
import ./views/board { Board }
import ./views/help_dialog { HelpDialog }
import ./views/inspector { Inspector }
import ./views/preview { Preview }
import ./views/save_dialog { SaveDialog }
import ./views/top_bar { TopBar }

const config = site.Config { base: "./", wasm: ["site/src/painter"] }

const layout = [
  Pane { label: "Graph", least: 200 },
  Pane { label: "Preview and settings", size: 360, least: 280 },
]

const narrow = "(max-width: 760px)"

var is_narrow = Window.matches_media(narrow)

task follow_window {
  loop {
    await Window.wait_for(["resize"])
    if Window.matches_media(narrow) == @is_narrow { continue }

    // The panes are about to be made afresh, with all of their fields.
    typing.finish()
    await next_draw()
    @is_narrow = Window.matches_media(narrow)
  }
}

view Page() {
  <div
    class="studio dark"
    on.keydown={commands.hear(event)}
    on.drop={for file in event.files { files.open_file(file) }}
  >
    <TopBar/>
    <main>
      <Panes key={@is_narrow} panes={layout} is_stacked={@is_narrow}>
        view pane(index) {
          if index == 0 { <Board/> } else { <div class="side"><Preview/><Inspector/></div> }
        }
      </Panes>
    </main>
    match commands.open_dialog {
      some(:save) => <SaveDialog on.close={commands.close_dialog()}/>
      some(:help) => <HelpDialog on.close={commands.close_dialog()}/>
      none => {}
    }
    <dialog.ConfirmDialog/>
    <toasts.ToastList/>
    <tooltips.Tooltips/>
  </div>
}
