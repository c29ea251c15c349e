// Sends the knife round, and plays the cuts that it meets.
import widgets/toasts
import ./guest { Bar }
import ./kitchen
import ./playhead { Sequel }
import ./score { Knife, hits, ticks_per_bar }
import ./speaker { Speaker, now }

// These are in seconds. A hidden tab's timers may only run once a second, so it books further
// ahead.
const lead_in = 0.08
const lookahead = 0.2
const hidden_lookahead = 1.2

pub var is_playing = false

var knife = Knife()

// When the music that's been booked runs out, or none while the knife is at rest. The knife and the
// next hits are both timed from this, so they follow on from that music even if the tempo changes.
var booked_until: F64? = none

// The way on is settled once the next bar has begun to be booked, or that bar would be heard as a
// mixture of two. So a later press of Hold counts in that bar.
var booked_sequel: Sequel? = none
live sequel = @booked_sequel else playhead.sequel

// This goes up to make the music start again from the top of the bar.
var cues = 0

// How far round the knife is, from 0 to 1.
pub live angle = F64(@knife.tick) / F64(ticks_per_bar)

live this_bar = hits(playhead.plan)
live next_bar = hits(playhead.plan_after(@sequel))
live ticks_per_second = F64(ticks_per_bar) / kitchen.party.bar_seconds()

// The step that the knife is on, if it's moving, on a tier that has this many.
pub fn step_under_knife(steps: Int) -> Int? {
  if @knife.tick > 0 { @knife.tick * steps / ticks_per_bar } else { none }
}

pub fn toggle() {
  @is_playing = not @is_playing
  lift_knife()
}

pub fn go_to(bar: Bar) {
  playhead.go_to(bar)
  lift_knife()
}

pub fn rewind() {
  playhead.rewind()
  lift_knife()
}

fn lift_knife() {
  if @booked_until is not none { Speaker.hush() }
  @knife = Knife()
  @booked_until = none
  @booked_sequel = none
  @cues += 1
}

// Sound runs on a timer, since a hidden tab gets no frames.
task play {
  run while @is_playing
  restart on @cues

  if await Speaker.wake() is not :ready {
    toasts.show(
      "This browser won't make any sound, so the knife goes round in silence.",
      kind: :warning,
    )
  }

  for sound in Set.of(playhead.round.flat_map(plan => hits(plan)).map(hit => hit.sound)) {
    Speaker.prepare(sound)
  }

  @booked_until = now() + lead_in + Speaker.latency()
  loop {
    move_knife()
    book_hits()
    await sleep(25ms)
  }
}

task animate {
  run while @is_playing

  loop {
    _ = await Window.next_frame()
    move_knife()
  }
}

fn ticks_in(seconds: F64) -> Size {
  (seconds * @ticks_per_second).round().to_int_clamped(0, ticks_per_bar)
}

// How long the knife will take to reach the end of what's booked, at the present tempo.
fn seconds_booked() -> F64 { F64(@knife.ticks_booked()) / @ticks_per_second }

fn move_knife() {
  until = @booked_until else return
  if @knife.move(max(@knife.ticks_booked() - ticks_in(until - now()), 0)) {
    playhead.advance(@sequel)
    @booked_sequel = none
  }
}

fn book_hits() {
  until = @booked_until else return

  // After a stall, the music goes on as soon as the speaker can be heard. Only a bar can be booked,
  // so waiting for a speaker that's nearly a bar late would stop the knife for good.
  soonest = now() + min(Speaker.latency(), kitchen.party.bar_seconds() / 2.0)
  start = max(until, soonest) - seconds_booked()
  ahead = Speaker.latency() + if Window.is_visible() { lookahead } else { hidden_lookahead }
  for hit in @knife.book(ticks_in(ahead), @this_bar, @next_bar) {
    Speaker.play(hit.sound, hit.gain, start + F64(hit.at) / @ticks_per_second)
  }

  @booked_until = start + seconds_booked()
  if @knife.tick + @knife.ticks_booked() > ticks_per_bar { @booked_sequel = @sequel }
}
