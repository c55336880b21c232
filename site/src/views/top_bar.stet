import icons { Icon }
import widgets/menus
import ../examples { blank, examples }
import ../state/camera
import ../state/editor
import ./icon_button { IconButton }

pub view TopBar() {
  <header>
    <h1><Icon name={icons.grid_2x2}/><span>"Tiling Texture Nodes"</span></h1>
    <Examples/>
    <div class="group">
      <IconButton
        label="Undo"
        icon={icons.undo_2}
        disabled={not editor.can_undo}
        on.click={editor.step_back()}
      />
      <IconButton
        label="Redo"
        icon={icons.redo_2}
        disabled={not editor.can_redo}
        on.click={editor.step_forward()}
      />
    </div>
    <Seed/>
  </header>
}

view Examples() {
  <menus.Menu>
    view label() { "Examples" <Icon name={icons.chevron_down}/> }
    for example in examples + [blank] key example.name {
      <menus.MenuItem
        on.click={
          editor.open(example)
          camera.fit()
        }
      >
        {example.name}
      </menus.MenuItem>
    }
  </menus.Menu>
}

view Seed() {
  <div class="group">
    <label class="seed">
      "Seed"
      <input inputmode="numeric" value={editor.recipe.seed} on.change={editor.set_seed(value)}/>
    </label>
    <IconButton label="Try another seed" icon={icons.dices} on.click={editor.shuffle_seed()}/>
  </div>
}
