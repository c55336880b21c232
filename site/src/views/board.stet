// The board on which boxes are wired together.
import icons
import page
import extra/gestures
import ../graph/node { Node }
import ../layout
import ../state/camera
import ../state/editor
import ./icon_button { IconButton }
import ./node_box { NodeBox }

pub view Board() {
  var pointers = gestures.Pointers.new()

  task follow_frame {
    await page.watch_rect("#board", found => if found is some(rect) { camera.resize(rect) })
  }

  (x, y, scale) = (camera.placement.x, camera.placement.y, camera.placement.scale)

  <section aria-label="Graph">
    <div
      id="board"
      style.background-position="{x}px {y}px"
      style.background-size="{24.0 * scale}px {24.0 * scale}px"
      on.pointerdown={@pointers.press(event)}
      on.pointermove={if @pointers.move(event) is some(motion) { camera.follow(motion) }}
      on.pointerup={@pointers.lift(event)}
      on.pointercancel={@pointers.cancel(event)}
      on.wheel.prevent={camera.follow(gestures.wheel(event))}
    >
      <div class="world" style.translate="{x}px {y}px" style.scale="{scale}">
        <Wires nodes={editor.recipe.graph.nodes}/>
        // In the order of their ids, boxes keep their places in the document as they're rewired.
        for node in editor.recipe.graph.nodes.sorted_by(it => it.id) { <NodeBox node={node}/> }
      </div>
    </div>
    <Legend/>
    <ZoomButtons/>
  </section>
}

view Wires(nodes: [Node]) {
  <svg class="wires" aria-hidden="true">
    for node in nodes {
      for socket, input in node.inputs key socket {
        from = nodes.first_where(other => input == other.id) else continue
        <path
          class="wire {from.gives().name}"
          class.seamed={editor.culprits.has(from.id)}
          d={layout.wire_path(layout.outlet(from), layout.inlet(node, socket))}
        />
      }
    }
  </svg>
}

view Legend() {
  <ul class="legend wide-only" aria-label="What the wires carry">
    <li class="gray">"Gray mask"</li>
    <li class="color">"Color picture"</li>
    <li class="seamed">"Has a seam"</li>
  </ul>
}

view ZoomButtons() {
  <div class="zoom">
    <IconButton label="Zoom out" icon={icons.minus} on.click={camera.zoom(0.8)}/>
    <IconButton label="Zoom in" icon={icons.plus} on.click={camera.zoom(1.25)}/>
    <IconButton label="Show the whole graph" icon={icons.scan} on.click={camera.fit()}/>
  </div>
}
