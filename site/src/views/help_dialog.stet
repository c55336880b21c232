import widgets/dialog
import widgets/shortcuts
import ../state/commands

pub view HelpDialog(on.close) {
  <dialog.Dialog aria-label="Keys and gestures" on.close={on.close()}>
    <div class="stack">
      <h2>"Keys and gestures"</h2>
      <p>"Drag or scroll the board to move about. Pinch, or scroll with Ctrl held, to zoom."</p>
      <p>"Tab goes from box to box, the arrows move one, and Enter goes to its settings."</p>
      <shortcuts.Sheet commands={commands.commands}/>
      <button on.click={on.close()}>"Close"</button>
    </div>
  </dialog.Dialog>
}
