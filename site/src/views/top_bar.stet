import icons { Icon }
import widgets/menus
import ../examples { examples }
import ../state/camera
import ../state/editor

pub view TopBar() {
  <header>
    <h1><Icon name={icons.grid_2x2}/><span>"Tiling Texture Nodes"</span></h1>
    <Examples/>
  </header>
}

view Examples() {
  <menus.Menu>
    view label() { "Examples" <Icon name={icons.chevron_down}/> }
    for example in examples key example.name {
      <menus.MenuItem
        on.click={
          editor.open(example)
          camera.fit()
        }
      >
        {example.name}
      </menus.MenuItem>
    }
  </menus.Menu>
}
