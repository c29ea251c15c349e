// A number to set with a slider, or one at a time with the buttons beside it.
import icons { Icon }
import ./slider { Slider }

// The handlers are a Slider's.
pub view Dial(
  id: HtmlName,
  label: Str,
  unit: Str,
  number: Int,
  least: Int,
  most: Int,
  on.grab,
  on.slide: Int,
  on.release,
) {
  fn nudge(by: Int) {
    on.slide(number + by)
    on.release()
  }

  <div class="dial">
    <label for={id}>{label}</label>
    <output for={id} aria-live="off">{number}</output>
    <button
      class="icon small"
      aria-label="One {unit} fewer"
      disabled={number <= least}
      on.click={nudge(-1)}
    >
      <Icon name={icons.minus}/>
    </button>
    <Slider
      id={id}
      min={least}
      max={most}
      number={number}
      on.grab={on.grab()}
      on.slide={on.slide(value)}
      on.release={on.release()}
    />
    <button
      class="icon small"
      aria-label="One {unit} more"
      disabled={number >= most}
      on.click={nudge(1)}
    >
      <Icon name={icons.plus}/>
    </button>
  </div>
}
