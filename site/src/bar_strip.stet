// A small cake for each bar, which shows how the groove will thicken.
import icons { Icon }
import ./geometry { angle_of, point, ring }
import ./guest { Bar, max_bars }
import ./kitchen
import ./player
import ./playhead
import ./round { BarPlan }

pub view BarStrip() {
  <div class="bar-strip" role="group" aria-label="Bars">
    <div class="bars">
      for bar, plan in playhead.round key bar { <BarButton bar={bar} plan={plan}/> }
    </div>
    <div class="length">
      <button
        class="icon small"
        aria-label="Add a bar"
        data-tip="Add a bar"
        disabled={kitchen.party.bars == max_bars}
        on.click={kitchen.change(party => party.add_bar())}
      >
        <Icon name={icons.plus}/>
      </button>
      <button
        class="icon small"
        aria-label="Remove the last bar"
        data-tip="Remove the last bar"
        disabled={kitchen.party.bars == 1}
        on.click={kitchen.change(party => party.remove_bar())}
      >
        <Icon name={icons.minus}/>
      </button>
    </div>
  </div>
}

view BarButton(bar: Bar, plan: BarPlan) {
  guests = plan.layers.sum(layer => layer.serving.guests.size)

  <button
    class="plain bar"
    aria-label="Bar {bar + 1}"
    aria-pressed={bar == playhead.bar}
    data-tip={guests.with_noun("guest", "guests")}
    on.click={player.go_to(bar)}
  >
    <svg viewBox="-275 -275 550 550" aria-hidden="true">
      for level, layer in plan.layers key layer.tier.flavor {
        radius = ring(level, plan.layers.size).outer
        <g class={layer.tier.flavor.name}>
          <circle r={radius}/>
          for cut in layer.serving.division.cuts {
            end = point(radius, angle_of(cut, layer.tier.steps))
            <line x2={end.x} y2={end.y}/>
          }
        </g>
      }
    </svg>
    "{bar + 1}"
  </button>
}
