// Shows every way that the chosen tier could have been turned, and why one of them was. A
// person can choose one as their favorite.
import icons { Icon }
import ./chosen
import ./commentary { cut_steps, distinct_turns, reason, slice_sizes, tradition, turn_summary }
import ./division { Division, Step }
import ./geometry { angle_of, point }
import ./playhead
import ./rotation { Rotation }

pub view TurnsView() {
  live layer = playhead.plan.layers[chosen.level]
  live division = @layer.serving.division
  live turns = distinct_turns(@layer)

  <section class="why">
    <h2>
      "Why these cuts? "
      if tradition(@division.cuts.size, @division.steps) is some(name) {
        <small class="tradition">"Same slices as the {name}"</small>
      }
    </h2>
    <p class="reason">"{slice_sizes(@division)} {reason(@layer, @turns)}"</p>
    <small class="muted">
      "Each wheel is a turn, with the old cuts it keeps. Choose one as your favorite. Faint ones miss the pin."
    </small>

    // There's a place for every step, so that what's below doesn't jump about from bar to bar.
    // A wheel that has the focus may go with its bar, and then the group takes the focus.
    <div class="turns" role="group" aria-label="Turns" tabindex="-1">
      for place in 0..@division.steps {
        if @turns.get(place) is some(turn) {
          <Turn
            turn={turn}
            previous={@layer.serving.previous}
            is_chosen={turn.division.is_cut_like(@division)}
          />
        } else {
          <span class="turn-gap"></span>
        }
      }
    </div>
  </section>
}

view Turn(turn: Rotation, previous: List<Step>, is_chosen: Bool) {
  // The cuts that this wheel had when a press began, since the bar may go by before it ends.
  var pressed: Division? = none

  fn choose() {
    division = @pressed.take() else turn.division
    if division.steps != chosen.tier.steps { return }
    chosen.change_tier(tier => tier.toggle_favorite(division))
  }

  summary = turn_summary(turn, is_chosen)

  <button
    class="plain turn"
    class.chosen={is_chosen}
    class.ruled-out={not turn.honors_pin}
    aria-label={summary}
    aria-description={cut_steps(turn.division)}
    aria-pressed={turn.is_favorite}
    data-tip={summary}
    on.pointerdown={@pressed = turn.division}
    on.keydown={if event.key is " " | "Enter" and not event.repeat { @pressed = turn.division }}
    on.pointercancel={@pressed = none}
    on.blur={@pressed = none}
    on.click={choose()}
  >
    <svg class="wheel" viewBox="-20 -20 40 40" aria-hidden="true">
      <circle r="18.5"/>
      for cut in turn.division.cuts {
        angle = angle_of(cut, turn.division.steps)
        (from, to) = (point(11.0, angle), point(18.5, angle))
        <line class.kept={previous.has(cut)} x1={from.x} y1={from.y} x2={to.x} y2={to.y}/>
      }
      <text>"{turn.kept}"</text>
    </svg>
    if turn.is_favorite { <span class="heart"><Icon name={icons.heart}/></span> }
  </button>
}
