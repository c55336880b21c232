import widgets/dialog
import widgets/shortcuts
import ../state/commands

pub view HelpDialog(on.close) {
  <dialog.Dialog aria-label="Keys and gestures" on.close={on.close()}>
    <div class="stack">
      <h2>"Keys and gestures"</h2>
      <p>"Drag or scroll the board to move about. Pinch, or scroll with Ctrl held, to zoom."</p>
      <p>"Tab goes from box to box, the arrows move one, and Enter goes to its settings."</p>
      <p>
        "To insert a box, click or tap a wire, or use the button beside an input in the settings. "
        "Insert after gives the new box all the wires that leave the selected one."
      </p>
      <p>"Deleting a box closes the gap, if what fed its first socket suits all that it fed."</p>
      <p>
        "Bypass switches a box off, so that it hands on its first input and keeps its settings."
      </p>
      <shortcuts.Sheet commands={commands.commands}/>
      <button on.click={on.close()}>"Close"</button>
    </div>
  </dialog.Dialog>
}
