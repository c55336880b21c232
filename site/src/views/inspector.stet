// The selected box's settings.
import icons { Icon }
import widgets/menus
import ../graph/node { Id, Inlet, Node, final_id, variations }
import ../state/adding
import ../state/editor
import ../texture/kind { can_be_bypassed }
import ../texture/op { Op }
import ../words
import ./color_settings { ColorizeSettings }
import ./controls { Slider, Switch }
import ./filter_settings {
  BandsSettings, BlendSettings, BlurSettings, HealSettings, LevelsSettings, LightSettings,
  ThresholdSettings, TransformSettings, WarpSettings,
}
import ./icon_button { IconButton }
import ./palette { Insertions }
import ./pattern_settings {
  BricksSettings, CellsSettings, DotsSettings, GradientSettings, NoiseSettings, StripesSettings,
  WeaveSettings,
}

pub view Inspector() {
  <section id="settings" tabindex="-1" aria-label="Settings">
    // A control's change or click comes when it's let go, which ends that step.
    <div class="rows" role="presentation" on.change={editor.settle()} on.click={editor.settle()}>
      if editor.selected is some(node) {
        <Details key={node.id} node={node}/>
      } else {
        <Introduction/>
      }
    </div>
  </section>
}

view Introduction() {
  <header><h2>"Make it your own"</h2></header>
  <ul>
    <li><strong>"Click a box"</strong>" to change its settings."</li>
    <li>
      <strong>"Drag between sockets"</strong>
      " to wire two boxes. Round sockets carry gray masks, and diamonds carry color pictures."
    </li>
    <li><strong>"Drop a new wire on the board"</strong>" to add a box at its end."</li>
    <li><strong>"Click a wire"</strong>" to put a box into it."</li>
    <li><strong>"Bypass a box"</strong>" to compare without it. Deleting it closes the gap."</li>
    <li><strong>"Pull a wire out"</strong>" of the box that it feeds to remove it."</li>
  </ul>
}

view Details(node: Node) {
  <header>
    <h2>{node.name()}</h2>
    if node.id != final_id {
      <IconButton
        label="Duplicate this box"
        icon={icons.copy_plus}
        on.click={adding.duplicate_selected()}
      />
      <IconButton label="Delete this box" icon={icons.trash_2} on.click={editor.remove_selected()}/>
    }
  </header>
  <p class="muted">{words.purpose(node.op.kind())}</p>
  if node.id != final_id {
    <div class="trials">
      if can_be_bypassed(node.op.kind()) {
        <Switch
          label="Bypass"
          is_on={node.is_bypassed()}
          on.set={editor.toggle_bypass_of_selected()}
        />
      }
      <menus.Menu class="small" popup_label="Insert a box">
        view label() { <Icon name={icons.between_vertical_start}/>"Insert after" }
        <Insertions gap={:after(node.id)}/>
      </menus.Menu>
    </div>
  }
  <Settings node={node}/>
  if node.op.is_random() {
    <Slider
      label="Variation"
      at={node.variation}
      most={variations - 1}
      on.set={editor.tune(Node { ..node, variation: value })}
    />
  }
  if words.flaw(node) is some(flaw) {
    <p class="danger flaw">
      "{flaw} " <button class="link" on.click={editor.mend(node.id)}>"Mend this box"</button>
    </p>
  }
  <div class="inputs">
    for index, socket in node.op.kind().sockets() key index {
      inlet = Inlet { node: node.id, socket: index }
      <InputPicker label={socket.label} inlet={inlet} from={node.inputs[index]}/>
      if node.inputs[index] is not none { <InsertButton socket={socket.label} inlet={inlet}/> }
    }
  </div>
  if editor.verdicts.get(node.id) is some(verdict) {
    <p class="muted">"{words.verdict(verdict)}."</p>
  }
}

// Wires a socket without any dragging.
view InputPicker(label: Str, inlet: Inlet, from: Id?) {
  <label class="control">
    <span>{label}</span>
    <select
      value={from}
      on.change={
        if value is some(id) { editor.connect(id, inlet) } else { editor.disconnect(inlet) }
      }
    >
      <option value="">"Nothing"</option>
      for giver in editor.recipe.graph.givers_for(inlet) {
        <option value={giver.id}>{giver.name()}</option>
      }
    </select>
  </label>
}

view InsertButton(socket: Str, inlet: Inlet) {
  purpose = "Insert a box into the wire to {socket}"

  <menus.Menu class="ghost icon small" aria-label={purpose} data-tip={purpose}>
    view label() { <Icon name={icons.between_vertical_start}/> }
    <Insertions gap={:wire_to(inlet)}/>
  </menus.Menu>
}

view Settings(node: Node) {
  fn tune(op: Op) { editor.tune(Node { ..node, op }) }

  match node.op {
    :noise(it) => <NoiseSettings it={it} on.set={tune(:noise(value))}/>
    :cells(it) => <CellsSettings it={it} on.set={tune(:cells(value))}/>
    :stripes(it) => <StripesSettings it={it} on.set={tune(:stripes(value))}/>
    :bricks(it) => <BricksSettings it={it} on.set={tune(:bricks(value))}/>
    :weave(it) => <WeaveSettings it={it} on.set={tune(:weave(value))}/>
    :dots(it) => <DotsSettings it={it} on.set={tune(:dots(value))}/>
    :gradient(it) => <GradientSettings it={it} on.set={tune(:gradient(value))}/>
    :blur(it) => <BlurSettings it={it} on.set={tune(:blur(value))}/>
    :warp(it) => <WarpSettings it={it} on.set={tune(:warp(value))}/>
    :transform(it) => <TransformSettings it={it} on.set={tune(:transform(value))}/>
    :heal(it) => <HealSettings it={it} on.set={tune(:heal(value))}/>
    :threshold(it) => <ThresholdSettings it={it} on.set={tune(:threshold(value))}/>
    :levels(it) => <LevelsSettings it={it} on.set={tune(:levels(value))}/>
    :bands(it) => <BandsSettings it={it} on.set={tune(:bands(value))}/>
    :blend(it) => <BlendSettings it={it} on.set={tune(:blend(value))}/>
    :light(it) => <LightSettings it={it} on.set={tune(:light(value))}/>
    :colorize(it) => <ColorizeSettings it={it} on.set={tune(:colorize(value))}/>
    :grayscale | :output => {}
  }
}
