// A slider that a finger can scroll the page from. The browser moves a knob to wherever a finger
// lands, before it knows what the finger will do, so that value has to wait.
import browser

// A finger that's dragging the knob counts as a mouse.
type Finger = absent | undecided(Landing) | scrolling

// Where a finger came down, whether the page was moving then, and which way it has gone since.
data Landing { x: F64, y: F64, was_gliding: Bool, is_sideways: Bool = false }

// `on.grab` comes when a pointer takes hold of the slider, `on.slide` for each value on the way,
// and `on.release` when the choice has been made.
pub view Slider(number: Int, on.grab, on.slide: Int, on.release, ...input) {
  var finger = Finger.absent

  // Where the browser has put the knob, if that may not be what the person wants.
  var waiting: Int? = none
  live knob: Int = @waiting else number

  // Whether the page, or a part of it, has scrolled and not yet come to rest.
  var is_gliding = false

  fn watch_scrolling() {
    document.on_scroll(_ => @is_gliding = true, capture: true)
    document.on_scrollend(_ => @is_gliding = false, capture: true)
  }

  fn start_as(next: Finger) {
    @finger = next
    @waiting = none
  }

  fn press(pointer: PointerEvent) {
    landing = Landing { x: pointer.client_x, y: pointer.client_y, was_gliding: @is_gliding }
    start_as(if pointer.touch or pointer.pen { :undecided(landing) } else { :absent })
    if pointer.button == 0 { on.grab() }
  }

  // A slant that's near the diagonal may move the knob, and then scroll too.
  fn follow(pointer: PointerEvent) {
    if edit @finger is :undecided(landing) {
      (across, down) = (pointer.client_x - landing.x, pointer.client_y - landing.y)
      landing.is_sideways = across.abs() > 2.0 * down.abs()
    }
  }

  fn move_knob(to: Int) {
    if @finger is :undecided(landing) and landing.is_sideways { start_as(:absent) }
    if @finger is :absent { on.slide(to) } else { @waiting = to }
  }

  fn lift() {
    has_stopped_flick = @finger is :undecided(landing) and landing.was_gliding and not @is_gliding
    if @waiting is some(tapped) and not has_stopped_flick { on.slide(tapped) }
    start_as(:absent)
    on.release()
  }

  // The browser has taken the finger, and only a touch event will say when it lifts.
  fn give_way() {
    if @finger is not :absent { start_as(:scrolling) }
    on.release()
  }

  // With pointermove beside pointerdown, Stet would capture the mouse that the knob is following.
  <span style.display="contents" on.pointermove={follow(event)}>
    <input
      type="range"
      value={@knob}
      on.mount={watch_scrolling()}
      on.pointerdown={press(event)}
      on.input={move_knob(value)}
      on.pointerup={lift()}
      on.pointercancel={give_way()}
      on.touchend={start_as(:absent)}
      on.touchcancel={start_as(:absent)}
      on.change={on.release()}
      on.blur={on.release()}
      ...
    />
  </span>
}
