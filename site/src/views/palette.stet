// The ways to add a box: a row of buttons, a menu on the board, and a menu for a gap in a chain.
import icons { Icon }
import widgets/menus
import ../graph/graph { Gap }
import ../state/adding { Offer }
import ../state/editor
import ../state/pointing { WireMenu }
import ../texture/kind { Kind }
import ../words

table Shelf | label: Str {
  patterns  | "Patterns"
  filters   | "Filters"
  colors    | "Color and light"
}

table kinds_on(shelf: Shelf) -> List<Kind> {
  :patterns => [:noise, :cells, :stripes, :bricks, :weave, :dots, :gradient]
  :filters  => [:blend, :warp, :blur, :threshold, :levels, :bands, :transform, :heal]
  :colors   => [:colorize, :light, :grayscale]
}

table icon_of(kind: Kind) -> icons.Drawing {
  :noise     => icons.cloud
  :cells     => icons.hexagon
  :stripes   => icons.tally_4
  :bricks    => icons.brick_wall
  :weave     => icons.hash
  :dots      => icons.grip
  :gradient  => icons.triangle_right
  :blur      => icons.droplet
  :warp      => icons.wind
  :transform => icons.rotate_cw_square
  :heal      => icons.bandage
  :threshold => icons.contrast
  :levels    => icons.sliders_horizontal
  :bands     => icons.rainbow
  :colorize  => icons.palette
  :blend     => icons.blend
  :light     => icons.sun
  :grayscale => icons.droplet_off
  :output    => icons.grid_2x2
}

pub view Palette() {
  <div class="shelves" role="group" aria-label="Add a box">
    for shelf in Shelf.all {
      <div class="shelf {shelf.name}" role="group" aria-label={shelf.label}>
        for kind in kinds_on(shelf) {
          <button
            class="ghost"
            aria-label="Add {kind.label}"
            data-tip={words.purpose(kind)}
            on.click={adding.add_in_view(kind)}
          >
            <Icon name={icon_of(kind)}/>{kind.label}
          </button>
        }
      </div>
    }
  </div>
}

pub view AddMenu(offer: Offer) {
  <menus.ContextMenu
    anchor={offer.anchor}
    popup_label="Add a box"
    on.close={adding.withdraw_offer()}
  >
    for kind in Shelf.all.flat_map(kinds_on).filter(it => adding.is_on_offer(it)) {
      <menus.MenuItem on.click={adding.accept_offer(kind)}>
        <Icon name={icon_of(kind)}/>{kind.label}
      </menus.MenuItem>
    }
  </menus.ContextMenu>
}

pub view InsertMenu(menu: WireMenu) {
  <menus.ContextMenu
    anchor={menu.anchor}
    popup_label="Insert a box"
    on.close={pointing.close_menu()}
  >
    <Insertions gap={:wire_to(menu.to)}/>
  </menus.ContextMenu>
}

// The items of a menu of boxes to insert.
pub view Insertions(gap: Gap) {
  fitting = editor.recipe.graph.kinds_for(gap)

  for kind in Shelf.all.flat_map(kinds_on).filter(it => fitting.has(it)) {
    <menus.MenuItem on.click={adding.insert(kind, gap)}>
      <Icon name={icon_of(kind)}/>{kind.label}
    </menus.MenuItem>
  }
}

expect Kind.all.filter(kind => not Shelf.all.flat_map(kinds_on).has(kind)) == [:output]
