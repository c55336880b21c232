import icons { Icon }
import uploads
import widgets/menus
import ../examples { blank, examples }
import ../state/commands
import ../state/editor
import ../state/files
import ../state/keeping/earlier
import ../state/keeping/opening
import ../state/pictures
import ./icon_button { IconButton }
import ./tiles { Tiles }

pub view TopBar() {
  <header>
    <h1><Icon name={icons.grid_2x2}/><span>"Tiling Texture Nodes"</span></h1>
    <Examples/>
    <div class="group">
      <IconButton
        label="Undo"
        icon={icons.undo_2}
        disabled={not editor.can_undo}
        on.click={commands.run(:undo)}
      />
      <IconButton
        label="Redo"
        icon={icons.redo_2}
        disabled={not editor.can_redo}
        on.click={commands.run(:redo)}
      />
    </div>
    <Seed/>
    <div class="files">
      <span class="wide-only">
        <IconButton label="Keys and gestures" icon={icons.keyboard} on.click={commands.run(:help)}/>
      </span>
      <uploads.FileButton
        accept=".png,.json"
        multiple={false}
        on.files={for file in value { files.open_file(file) }}
      >
        <Icon name={icons.folder_open}/>"Open"
      </uploads.FileButton>
      <button class="primary" on.click={commands.run(:save)}>
        <Icon name={icons.download}/>"Save"
      </button>
    </div>
  </header>
}

view Examples() {
  <menus.Menu>
    view label() { "Examples" <Icon name={icons.chevron_down}/> }
    for example in examples key example.name {
      <menus.MenuItem on.click={opening.open(example)}>
        <span class="swatch" aria-hidden="true">
          <Tiles picture={pictures.swatches.get(example.name)} label=""/>
        </span>
        {example.name}
      </menus.MenuItem>
    }
    <menus.MenuItem on.click={opening.open(blank)}>
      <span class="swatch"><Icon name={icons.plus}/></span>
      {blank.name}
    </menus.MenuItem>
    if not earlier.newest_first.is_empty() { <EarlierTextures/> }
  </menus.Menu>
}

view EarlierTextures() {
  <div class="earlier" role="group" aria-label="Your earlier textures">
    <p class="muted" aria-hidden="true">"Your earlier textures"</p>
    for entry in earlier.newest_first {
      <div class="entry" role="presentation" on.keydown={hear(entry, event)}>
        <menus.MenuItem on.click={choose(entry)}>
          <span class="label">{entry.label()}</span>
        </menus.MenuItem>
        <menus.MenuItem aria-label="Remove {entry.label()}" on.click={earlier.ask_to_remove(entry)}>
          <Icon name={icons.trash_2}/>
        </menus.MenuItem>
      </div>
    }
  </div>
}

fn choose(entry: earlier.Entry) {
  if entry.work is some(work) { opening.open(work) } else { earlier.download_unread(entry) }
}

// The menu closes, so the page would take these keys as meant for the selected box.
fn hear(entry: earlier.Entry, event: KeyEvent) {
  if event.key != "Delete" and event.key != "Backspace" { return }
  event.stop_propagation()
  menus.close_menu()
  earlier.ask_to_remove(entry)
}

// A field for a number would only say "This isn't valid" of a mistake, so this one holds text.
view Seed() {
  <div class="group">
    <label class="seed">
      "Seed"
      <input inputmode="numeric" value="{editor.recipe.seed}" on.change={editor.enter_seed(value)}/>
    </label>
    <IconButton label="Try another seed" icon={icons.dices} on.click={editor.shuffle_seed()}/>
  </div>
}
