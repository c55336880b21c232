// A box on the board, with its thumbnail and its sockets.
import icons { Icon }
import ../graph/node { Id, Inlet, Node, final_id }
import ../graph/seams { Verdict }
import ../layout
import ../state/camera
import ../state/dragging
import ../state/editor
import ../state/pictures
import ../state/pressing
import ../words
import ./tiles { Tiles }

const arrow_step = 24

pub view NodeBox(node: Node) {
  <div
    id="box-{node.id}"
    class="box"
    class.wiring={dragging.is_wiring}
    class.final={node.id == final_id}
    class.culprit={node.seams() is not none}
    class.bypassed={node.is_bypassed()}
    style.left="{node.x}px"
    style.top="{node.y}px"
    style.width="{layout.box_width}px"
    role="group"
    aria-label={node.name()}
    aria-current={editor.selected?.id == node.id}
    tabindex="0"
    on.pointerdown={pressing.hand_to(:body(node.id))}
    on.focus={take_focus(node)}
    on.keydown={hear(node, event)}
  >
    <header style.height="{layout.title_height}px">
      <span class="name">{node.name()}</span>
      if editor.verdicts.get(node.id) is some(verdict) { <SeamMark verdict={verdict}/> }
    </header>
    <div class="thumbnail">
      <Tiles picture={pictures.drafts.get(node.id)} label="What {node.name()} makes"/>
    </div>
    if node.is_bypassed() { <span class="tag">"Bypassed"</span> }
    if pictures.drafts.get(node.id) is some(draft) { <div key={draft.stamp} class="flash"></div> }
    <Sockets node={node}/>
  </div>
}

fn take_focus(node: Node) {
  editor.select(node.id)
  if not dragging.is_holding { camera.bring_into_view(node) }
}

fn hear(node: Node, event: KeyEvent) {
  match event.key {
    "ArrowLeft" => step(node.id, -arrow_step, 0)
    "ArrowRight" => step(node.id, arrow_step, 0)
    "ArrowUp" => step(node.id, 0, -arrow_step)
    "ArrowDown" => step(node.id, 0, arrow_step)
    "Enter" => Window.focus("settings")
    else => return
  }

  event.prevent_default()
}

fn step(id: Id, x: Int, y: Int) {
  editor.move_by(id, x, y)
  if editor.recipe.graph.get(id) is some(moved) { camera.bring_into_view(moved) }
}

view SeamMark(verdict: Verdict) {
  label = words.verdict(verdict)

  <span
    class="mark"
    class.healed={verdict is :healed(_)}
    class.seamed={verdict is :seamed(_)}
    role="img"
    aria-label={label}
    data-tip={label}
  >
    match verdict {
      :guaranteed => <Icon name={icons.check}/>
      :healed(_) => <Icon name={icons.bandage}/>
      :seamed(_) => <Icon name={icons.triangle_alert}/>
    }
  </span>
}

view Sockets(node: Node) {
  for index, socket in node.op.kind().sockets() key index {
    medium = node.takes(index) else continue
    inlet = Inlet { node: node.id, socket: index }
    <div
      id="inlet-{node.id}-{index}"
      class="socket inlet {medium.name}"
      class.unwired={node.inputs[index] is none}
      style.top="{layout.inlet_top(node, index)}px"
      class.willing={dragging.willing_inlets.has(inlet)}
      on.pointerdown={pressing.hand_to(:inlet(inlet))}
    >
      <span>{socket.label}</span>
    </div>
  }
  if node.id != final_id {
    <div
      id="outlet-{node.id}"
      class="socket outlet {node.gives().name}"
      class.willing={dragging.willing_outlets.has(node.id)}
      style.top="{layout.outlet_top}px"
      on.pointerdown={pressing.hand_to(:outlet(node.id))}
    ></div>
  }
}
