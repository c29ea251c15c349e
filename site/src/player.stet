// Sends the knife round, and plays the cuts that it meets.
import widgets/toasts
import ./guest { Bar }
import ./kitchen
import ./playhead
import ./score { Knife, hits, ticks_per_bar }
import ./speaker { Speaker, now }

// These are in seconds. A hidden tab's timers may only run once a second, so it books further
// ahead.
const lead_in = 0.08
const lookahead = 0.2
const hidden_lookahead = 1.2

pub var is_playing = false

var knife = Knife()

// When the knife was where it is, or none while it's at rest. That's in the future during the
// lead-in.
var moved_at: F64? = none

// This goes up to make the music start again from the top of the bar.
var cues = 0

// How far round the knife is, from 0 to 1.
pub live angle = F64(@knife.tick) / F64(ticks_per_bar)

live this_bar = hits(playhead.cake)
live next_bar = hits(playhead.next_cake)
live ticks_per_second = F64(ticks_per_bar) / kitchen.party.bar_seconds()

// The step that the knife is on, if it's moving, on a tier that has this many.
pub fn step_under_knife(steps: Int) -> Int? {
  if @knife.tick > 0 { @knife.tick * steps / ticks_per_bar } else { none }
}

pub fn toggle() {
  @is_playing = not @is_playing
  lift_knife()
}

pub fn go_to(bar: Bar) {
  playhead.go_to(bar)
  lift_knife()
}

pub fn rewind() {
  playhead.rewind()
  lift_knife()
}

fn lift_knife() {
  if @moved_at is not none { Speaker.hush() }
  @knife = Knife()
  @moved_at = none
  @cues += 1
}

// Sound runs on a timer, since a hidden tab gets no frames.
task play {
  run while @is_playing
  restart on @cues

  if await Speaker.wake() is not :ready {
    toasts.show(
      "This browser won't make any sound, so the knife goes round in silence.",
      kind: :warning,
    )
  }

  for sound in Set.of(playhead.round.flat_map(cake => hits(cake)).map(hit => hit.sound)) {
    Speaker.prepare(sound)
  }

  @moved_at = now() + lead_in + Speaker.latency()
  loop {
    move_knife()
    book_hits()
    await sleep(25ms)
  }
}

task animate {
  run while @is_playing

  loop {
    _ = await Window.next_frame()
    move_knife()
  }
}

fn ticks_in(seconds: F64) -> Size {
  (seconds * @ticks_per_second).round().to_int_clamped(0, ticks_per_bar)
}

fn move_knife() {
  last = @moved_at else return
  time = max(now(), last)
  @moved_at = time
  if @knife.move(ticks_in(time - last)) { playhead.advance() }
}

fn book_hits() {
  start = @moved_at else return
  ahead = Speaker.latency() + if Window.is_visible() { lookahead } else { hidden_lookahead }
  for hit in @knife.book(ticks_in(ahead), @this_bar, @next_bar) {
    Speaker.play(hit.sound, hit.gain, start + F64(hit.at) / @ticks_per_second)
  }
}
