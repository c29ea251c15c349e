// A number to set with a slider, or one at a time with the buttons beside it.
import icons { Icon }

// `on.grab` comes when a pointer takes hold of the slider, `on.slide` for each value on the way,
// and `on.release` when the choice has been made.
pub view Dial(
  id: HtmlName,
  label: Str,
  unit: Str,
  number: Int,
  least: Int,
  most: Int,
  on.grab,
  on.slide: Int,
  on.release,
) {
  fn nudge(by: Int) {
    on.slide(number + by)
    on.release()
  }

  <div class="dial">
    <label for={id}>{label}</label>
    <output for={id} aria-live="off">{number}</output>
    <button
      class="icon small"
      aria-label="One {unit} fewer"
      disabled={number <= least}
      on.click={nudge(-1)}
    >
      <Icon name={icons.minus}/>
    </button>
    <input
      id={id}
      type="range"
      min={least}
      max={most}
      value={number}
      on.pointerdown={if event.button == 0 { on.grab() }}
      on.input={on.slide(value)}
      on.change={on.release()}
      on.pointerup={on.release()}
      on.pointercancel={on.release()}
      on.blur={on.release()}
    />
    <button
      class="icon small"
      aria-label="One {unit} more"
      disabled={number >= most}
      on.click={nudge(1)}
    >
      <Icon name={icons.plus}/>
    </button>
  </div>
}
