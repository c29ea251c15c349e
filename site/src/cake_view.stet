// The cake, seen from above. Whatever a click on it does, the tier's controls do with the keys.
import ./chosen
import ./division { Step }
import ./geometry { Ring, angle_of, fitted_name, point, reading_degrees, ring, wedge }
import ./player
import ./round { BarPlan, Layer }

pub view CakeView(plan: BarPlan) {
  <svg class="cake" viewBox="-330 -330 660 660" role="img" aria-label={description(plan)}>
    <Plate/>
    for level, layer in plan.layers key layer.tier.flavor {
      <TierView layer={layer} ring={ring(level, plan.layers.size)}/>
    }
    for level, layer in plan.layers key layer.tier.flavor {
      if layer.tier.pin is some(pin) {
        <Candle
          radius={ring(level, plan.layers.size).outer - rim}
          angle={angle_of(pin, layer.tier.steps)}
        />
      }
    }
  </svg>
}

// How far in from a tier's edge its steps are piped.
const rim = 9.0

fn description(plan: BarPlan) -> Text {
  tiers = plan.layers.map(layer => {
    slices = layer.serving.division.cuts.size.with_noun("slice", "slices")
    "{layer.tier.flavor.label} has {slices} on {layer.tier.steps} steps."
  })

  "The cake. {tiers.join(" ")}"
}

view Plate() {
  <g class="plate">
    <Shadow radius={304.0}/>
    <circle class="plate-edge" r="304"/>
    <circle class="plate-trim" r="296"/>
    <circle class="plate-well" r="284"/>
  </g>
}

// Layered circles are much cheaper than a blur to repaint while the slices move.
view Shadow(radius: F64) {
  for spread in 1..=4 {
    <circle class="shadow" cx={F64(spread) * 0.6} cy={F64(spread) * 1.6} r={radius + F64(spread)}/>
  }
}

view TierView(layer: Layer, ring: Ring) {
  live division = layer.serving.division
  live struck = if layer.tier.is_muted { none } else { player.step_under_knife(@division.steps) }

  <g
    class="tier {layer.tier.flavor.name}"
    role="presentation"
    class.silent={layer.tier.is_muted}
    class.chosen={layer.tier.flavor == chosen.tier.flavor}
    on.click={chosen.choose(layer.tier.flavor)}
  >
    <Shadow radius={ring.outer + 3.0}/>
    <circle class="beads" r={ring.outer} pathLength={(ring.outer * 0.6).round()}/>
    <circle class="sponge" class.whole={@division.cuts.is_empty()} r={ring.outer}/>
    for index, cut in @division.cuts key cut {
      <Slice
        layer={layer}
        ring={ring}
        cut={cut}
        size={@division.slices[index]}
        is_struck={@struck == cut}
      />
    }
    <circle class="gloss" r={ring.outer - rim} stroke-width={rim * 2.0}/>
    for cut in layer.serving.lost() {
      <Cut ring={ring} angle={angle_of(cut, @division.steps)} class="lost"/>
    }
    for cut in @division.cuts {
      <Cut
        ring={ring}
        angle={angle_of(cut, @division.steps)}
        class={if layer.serving.is_new(cut) { "cut new" } else { "cut" }}
      />
    }
    for step in 0..@division.steps {
      <Piping layer={layer} ring={ring} step={step} is_struck={@struck == step}/>
    }
  </g>
}

view Slice(layer: Layer, ring: Ring, cut: Step, size: Int, is_struck: Bool) {
  from = angle_of(cut, layer.tier.steps)
  share = angle_of(size, layer.tier.steps)
  middle = from + share / 2.0
  radius = ring.name_radius()
  at = point(radius, middle)
  outward = point(7.0, middle)
  name = layer.name_at(cut)

  <g
    class="slice"
    class.struck={is_struck}
    style.--out-x="{outward.x}px"
    style.--out-y="{outward.y}px"
  >
    <path d={wedge(ring.outer, from, from + share)}/>
    <text
      font-size={ring.name_size()}
      transform="translate({at.x} {at.y}) rotate({reading_degrees(middle)})"
    >
      {fitted_name(name, ring.name_size(), radius, share)}
    </text>
  </g>
}

view Cut(ring: Ring, angle: F64, ...g) {
  <g transform="rotate({angle * 360.0})" ...>
    <line class="crumb" y1="0" y2={-ring.outer}/>
    <line class="groove" y1="0" y2={-ring.outer}/>
  </g>
}

// Each step has a swirl of cream, and one that's cut has a berry, or a star if the cut is new.
view Piping(layer: Layer, ring: Ring, step: Step, is_struck: Bool) {
  at = point(ring.outer - rim, angle_of(step, layer.tier.steps))
  size = min(1.0, (ring.outer - rim) / F64(layer.tier.steps) / 3.2)
  is_pinned = layer.tier.pin == step

  <g
    class="step"
    role="presentation"
    transform="translate({at.x} {at.y}) scale({size})"
    data-tip={if is_pinned { "Take the pin out" } else { "Pin step {step + 1}" }}
    on.click={
      chosen.choose(layer.tier.flavor)
      chosen.change_tier(tier => tier.set_pin(if is_pinned { none } else { step }))
    }
  >
    <circle class="target" r="13"/>
    if layer.serving.division.cuts.has(step) {
      <circle class="flash" class.struck={is_struck} r="17"/>
    }
    if layer.serving.is_new(step) {
      <Star/>
    } else if layer.serving.division.cuts.has(step) {
      <Berry/>
    } else {
      <circle class="cream" r="4.6"/>
      <path class="swirl" d="M-2.2 0.6 A2.3 2.3 0 1 1 0.8 2"/>
    }
  </g>
}

view Berry() {
  <circle class="cream" r="8"/>
  <circle class="berry" r="6.5"/>
  <circle class="shine" cx="-2" cy="-2.2" r="1.6"/>
}

view Star() {
  <path
    class="star"
    d="M0 -11 L3.4 -4.7 L10.5 -3.4 L5.5 1.8 L6.5 8.9 L0 5.8 L-6.5 8.9 L-5.5 1.8 L-10.5 -3.4 L-3.4 -4.7 Z"
  />
}

// The candle marks the pinned step.
view Candle(radius: F64, angle: F64) {
  at = point(radius, angle)

  <g class="candle" transform="translate({at.x} {at.y})">
    <circle class="glow" cy="-31" r="13"/>
    <rect class="wax" x="-3.5" y="-23" width="7" height="24" rx="2"/>
    <path class="stripes" d="M-3.5 -3 l7 -4 M-3.5 -10 l7 -4 M-3.5 -17 l7 -4"/>
    <path class="flame" d="M0 -39 C5 -32 6 -25 0 -24 C-6 -25 -5 -32 0 -39 Z"/>
  </g>
}

pub view Legend() {
  <ul class="legend" aria-label="What the marks mean">
    <li><svg viewBox="-12 -12 24 24" aria-hidden="true"><Berry/></svg>"Cut"</li>
    <li><svg viewBox="-12 -12 24 24" aria-hidden="true"><Star/></svg>"New cut"</li>
    <li>
      <svg viewBox="-12 -12 24 24" aria-hidden="true"><path class="dashes" d="M-10 0 H11"/></svg>
      "Iced over"
    </li>
    <li>
      <svg viewBox="-20 -40 40 42" aria-hidden="true"><Candle radius={0.0} angle={0.0}/></svg>"Pin"
    </li>
  </ul>
}
