// The selected box's settings.
import ../graph/node { Node, variations }
import ../state/editor
import ../texture/op { Op }
import ../words
import ./color_settings { ColorizeSettings }
import ./controls { Slider }
import ./filter_settings {
  BandsSettings, BlendSettings, BlurSettings, HealSettings, LevelsSettings, LightSettings,
  ThresholdSettings, TransformSettings, WarpSettings,
}
import ./pattern_settings {
  BricksSettings, CellsSettings, DotsSettings, GradientSettings, NoiseSettings, StripesSettings,
  WeaveSettings,
}

pub view Inspector() {
  // A control's change or click comes when it's let go, which ends that step.
  <section aria-label="Settings" on.change={editor.settle()} on.click={editor.settle()}>
    if editor.selected is some(node) { <Details key={node.id} node={node}/> }
  </section>
}

view Details(node: Node) {
  <header><h2>{node.name()}</h2></header>
  <p class="muted">{words.purpose(node.op.kind())}</p>
  <Settings node={node}/>
  if node.op.is_random() {
    <Slider
      label="Variation"
      at={node.variation}
      most={variations - 1}
      on.set={editor.tune(Node { ..node, variation: value })}
    />
  }
  if words.flaw(node) is some(flaw) {
    <p class="danger flaw">
      "{flaw} " <button class="link" on.click={editor.mend(node.id)}>"Mend this box"</button>
    </p>
  }
}

view Settings(node: Node) {
  fn tune(op: Op) { editor.tune(Node { ..node, op }) }

  match node.op {
    :noise(it) => <NoiseSettings it={it} on.set={tune(:noise(value))}/>
    :cells(it) => <CellsSettings it={it} on.set={tune(:cells(value))}/>
    :stripes(it) => <StripesSettings it={it} on.set={tune(:stripes(value))}/>
    :bricks(it) => <BricksSettings it={it} on.set={tune(:bricks(value))}/>
    :weave(it) => <WeaveSettings it={it} on.set={tune(:weave(value))}/>
    :dots(it) => <DotsSettings it={it} on.set={tune(:dots(value))}/>
    :gradient(it) => <GradientSettings it={it} on.set={tune(:gradient(value))}/>
    :blur(it) => <BlurSettings it={it} on.set={tune(:blur(value))}/>
    :warp(it) => <WarpSettings it={it} on.set={tune(:warp(value))}/>
    :transform(it) => <TransformSettings it={it} on.set={tune(:transform(value))}/>
    :heal(it) => <HealSettings it={it} on.set={tune(:heal(value))}/>
    :threshold(it) => <ThresholdSettings it={it} on.set={tune(:threshold(value))}/>
    :levels(it) => <LevelsSettings it={it} on.set={tune(:levels(value))}/>
    :bands(it) => <BandsSettings it={it} on.set={tune(:bands(value))}/>
    :blend(it) => <BlendSettings it={it} on.set={tune(:blend(value))}/>
    :light(it) => <LightSettings it={it} on.set={tune(:light(value))}/>
    :colorize(it) => <ColorizeSettings it={it} on.set={tune(:colorize(value))}/>
    :grayscale | :output => {}
  }
}
