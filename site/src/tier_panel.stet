// The controls for one tier, and the tabs that choose it.
import icons { Icon }
import widgets/tabs
import ./chosen
import ./dial { Dial }
import ./division { Step, Steps, max_steps, min_steps }
import ./drum { Drum }
import ./guest { Bar }
import ./guest_list { GuestList }
import ./kitchen
import ./party { names_on }
import ./playhead
import ./tier { Flavor }
import ./turns_view { TurnsView }

pub view TierPanel() {
  <section class="panel {chosen.tier.flavor.name}" aria-label="Tiers">
    <div class="tier-tabs">
      <tabs.Tabs
        id="tiers"
        aria-label="Tier"
        items={kitchen.party.tiers.map(tier => tier.flavor)}
        selected={chosen.tier.flavor}
        on.select={chosen.choose(value)}
      >
        view label(flavor) { <TabLabel flavor={flavor}/> }
      </tabs.Tabs>
      if kitchen.party.spare_flavor() is not none {
        <button
          class="icon ghost"
          aria-label="Add a tier"
          data-tip="Add a tier"
          on.click={chosen.add_tier()}
        >
          <Icon name={icons.plus}/>
        </button>
      }
    </div>
    <tabs.Panel id="tiers" class="tier-body">
      <Numbers key={chosen.tier.flavor}/>
      <Choices/>
      <TurnsView/>
      <GuestList key={chosen.tier.flavor}/>
    </tabs.Panel>
  </section>
}

view TabLabel(flavor: Flavor) {
  layer = playhead.plan.layer(flavor) else return

  <span class="tab-label {flavor.name}" class.silent={layer.tier.is_muted}>
    <span class="share">"{layer.serving.guests.size}/{layer.tier.steps}"</span>
    <span class="sr-only">" {flavor.label} "</span>
    <span class="sound">{layer.tier.drum.label}</span>
  </span>
}

view Numbers() {
  // The number of steps that a person has just asked for in vain.
  var refused: Int? = none
  live fewest = chosen.tier.fewest_steps(kitchen.party.bars)

  // Guests stays with the bar where a drag began, as long as there is such a bar.
  var grabbed: Bar? = none
  live bar: Bar = min(@grabbed else playhead.bar, kitchen.party.bars - 1)

  fn set_steps(wanted: Int) {
    steps = Steps.of(wanted) else return
    bars = kitchen.party.bars
    chosen.adjust_tier(:steps, tier => tier.set_steps(steps, bars))
    @refused = if steps < @fewest { steps } else { none }
  }

  fn set_headcount(wanted: Int) {
    @grabbed = @bar
    bars = kitchen.party.bars
    kitchen.adjust(:guests, party => {
      taken = names_on(party.tiers)
      party.change_tier(chosen.level, tier => tier.set_headcount(wanted, @bar, bars, taken))
    })

    @refused = none
  }

  fn let_go() {
    kitchen.end_gesture()
    @grabbed = none
  }

  <div class="numbers">
    <Dial
      id="steps"
      label="Steps"
      unit="step"
      number={chosen.tier.steps}
      least={min_steps}
      most={max_steps}
      on.slide={set_steps(value)}
      on.release={kitchen.end_gesture()}
    />
    <Dial
      id="guests"
      label="Guests in bar {@bar + 1}"
      unit="guest"
      number={chosen.tier.headcount(@bar)}
      least={0}
      most={chosen.tier.steps}
      on.grab={@grabbed = @bar}
      on.slide={set_headcount(value)}
      on.release={let_go()}
    />
    if @refused is some(steps) and steps < @fewest {
      <p class="alert warning" role="alert">
        "{@fewest} guests come to this tier, and each needs a step. Take some off the list to have fewer."
      </p>
    }
  </div>
}

view Choices() {
  live tier = chosen.tier

  <div class="choices">
    <label>
      "Sound"
      <select value={@tier.drum} on.change={chosen.change_tier(tier => tier.drum = value)}>
        for drum in Drum.all { <option value={drum.name}>{drum.label}</option> }
      </select>
    </label>
    <label>
      "Pin"
      <select
        value="{@tier.pin else -1}"
        on.change={chosen.change_tier(tier => tier.set_pin(Step.of(value.to_int() else -1)))}
      >
        <option value="-1">"No pin"</option>
        for step in 0..@tier.steps {
          <option value="{step}">
            {if step == 0 { "Downbeat" } else { "Step {step + 1}" }}
          </option>
        }
      </select>
    </label>
    <button
      class="icon"
      aria-label="Mute"
      data-tip="Mute"
      aria-pressed={@tier.is_muted}
      on.click={chosen.toggle_mute()}
    >
      <Icon name={if @tier.is_muted { icons.volume_x } else { icons.volume_2 }}/>
    </button>
    <button
      class="icon"
      aria-label="Remove this tier"
      data-tip="Remove this tier"
      disabled={kitchen.party.tiers.size == 1}
      on.click={kitchen.change(party => party.remove_tier(@tier.flavor))}
    >
      <Icon name={icons.trash_2}/>
    </button>
  </div>
}
