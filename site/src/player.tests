import random
import test_tabs { BrowserTab, css, open_tab, role, wait }
import ./drum { Drum }
import ./guest { Name }
import ./helpers { QuietSpeaker, angles, open_saved, tier_with }
import ./party { Party }
import ./tier { Flavor }

with test_tabs, Speaker = QuietSpeaker {}

// At 120 beats a minute, a bar lasts two seconds.
fn open_at_120() -> BrowserTab {
  tab = open_tab("/")
  tab.set_frame_rate(10)
  tab.type("Tempo", "120")
  tab
}

// When this drum has been heard, in milliseconds since the first sound.
fn heard(drum: Drum) -> List<Int> {
  calls = Speaker.play.calls
  start = calls.first()?.args.at else 0.0
  var times = calls
    .filter(call => call.args.sound.drum == drum)
    .map(call => ((call.args.at - start) * 1000.0).round().to_int_clamped(0, 1_000_000))
  times.sort()
  times
}

fn position(tab: BrowserTab) -> Text { tab.texts(css(".position")).join("") }

test "the knife plays each cut on time, and goes on to the next bar" {
  tab = open_at_120()
  expect heard(:kick).is_empty()
  tab.click("Play")
  wait(3.8s)
  expect heard(:kick) == [0, 750, 1500, 2000, 2750, 3500]
  expect heard(:clap) == [500, 1500, 2500, 3500]
  expect heard(:hat).count(time => time < 2000) == 4
    and heard(:hat).count(time => time >= 2000) == 6
  expect position(tab) == "Bar 2 of 8 Round 1"
}

test "the knife is drawn where it's heard, and the slice that it strikes jumps" {
  set_time_limit(120s)
  tab = open_at_120()
  tab.click("Play")

  // After the lead-in of 80 ms, this is 0.4 of a bar, which is within the kick's fourth step.
  wait(880ms)
  expect tab.attribute(css(".knife"), "style") == "rotate: 144deg;"
  expect tab.texts(css(".slice.struck")) == ["Xia"]
}

test "pausing silences the cake, and playing again starts that bar from the top" {
  tab = open_at_120()
  tab.click("Play")
  wait(2.5s)
  tab.click("Pause")
  expect Speaker.hush.calls.size == 1 and tab.count(css(".struck")) == 0
  wait(7.5s)
  expect heard(:kick) == [0, 750, 1500, 2000]
  tab.click("Play")
  wait(1s)
  expect heard(:kick)[4..] == [10_000, 10_750] and position(tab) == "Bar 2 of 8 Round 1"
}

test "pressing Play and Pause in a hurry leaves just one knife" {
  tab = open_at_120()
  for label in ["Play", "Pause", "Play", "Pause"] { tab.click(label) }
  before = heard(:kick).size
  tab.click("Play")
  wait(1.8s)
  expect heard(:kick)[before..] == [0, 750, 1500]
}

test "a held bar repeats until it's let go" {
  tab = open_at_120()
  tab.click("Bar 5")
  tab.click("Hold this bar")
  tab.click("Play")
  wait(3.8s)
  expect heard(:kick) == [0, 500, 1000, 1500, 2000, 2500, 3000, 3500]
  expect position(tab) == "Bar 5 of 8 Holding"
  tab.click("Hold this bar")
  wait(1s)
  expect position(tab) == "Bar 6 of 8 Round 1"
}

test "when the music loops, the first bar keeps the last bar's cuts, on the cake and in the ear" {
  tab = open_at_120()
  tab.click("3/8 Chocolate Kick")
  tab.click("Bar 8")
  last = angles(tab, ".tier.chocolate .cut")
  expect last == [0.0, 90.0, 225.0]
  tab.click("Play")
  wait(3.8s)
  expect position(tab) == "Bar 1 of 8 Round 2" and angles(tab, ".tier.chocolate .cut") == last
  expect heard(:kick) == [0, 500, 1250, 2000, 2500, 3250]
  tab.click("Back to the start")
  expect position(tab) == "Bar 1 of 8 Round 1"
  expect angles(tab, ".tier.chocolate .cut") == [0.0, 135.0, 270.0]
}

test "changes are heard while it plays" {
  tab = open_at_120()
  tab.click("Play")
  wait(1.8s)
  tab.click("Mute")
  tab.click("3/8 Chocolate Kick")
  tab.type("Sound", "Conga")
  wait(2s)
  expect heard(:marimba).size == 5
  expect heard(:kick) == [0, 750, 1500] and heard(:conga) == [2000, 2750, 3500]
}

test "the tempo sets how long a bar is" {
  tab = open_at_120()
  tab.type("Tempo", "60")
  tab.click("Play")
  wait(3.5s)
  expect heard(:kick) == [0, 1500, 3000] and tab.is_visible("60 bpm")
}

test "the bar that's playing can be removed" {
  tab = open_at_120()
  tab.click("Bar 8")
  tab.click("Play")
  wait(1s)
  tab.click("Remove the last bar")
  wait(2s)
  expect position(tab) == "Bar 1 of 7 Round 2"
}

test "it keeps time in a hidden tab" {
  tab = open_at_120()
  tab.click("Play")
  tab.hide()
  wait(2.7s)
  expect heard(:kick) == [0, 750, 1500, 2000, 2750, 3500]
}

test "a browser with no sound says so, and the knife still goes round" {
  tab = open_at_120()
  Speaker.wake.answer_next(:unavailable)
  tab.click("Play")
  wait(2.5s)
  expect tab.has_text(css(".toast"), "won't make any sound")
  expect position(tab) == "Bar 2 of 8 Round 1"
}

test "the later bars' sounds are made before the music starts" {
  tab = open_at_120()
  tab.click("Play")

  // Gus doesn't come until the fourth bar.
  expect Speaker.prepare.calls.any(call => call.args.sound == Drum.marimba.sound_for("Gus"))
}

test "a hidden tab, which books well into the next round, books that round's own cuts" {
  tab = open_at_120()
  tab.click("Bar 8")
  tab.click("Play")
  tab.hide()
  wait(2.7s)
  expect heard(:kick) == [0, 500, 1250, 2000, 2500, 3250]
}

test "a jump in tempo doesn't send new hits in among those that are booked" {
  tab = open_at_120()
  tab.type("Steps", "32")
  tab.type("Guests in bar 1", "32")
  tab.type("Tempo", "50")
  tab.click("Play")
  wait(500ms)
  tab.type("Tempo", "150")
  wait(300ms)

  // A step takes 150 ms, and then 50.
  expect heard(:marimba)[..8] == [0, 150, 300, 450, 600, 663, 713, 763]
}

// Guests who all come for the same bars, which have one bit each.
fn crowd(guests: Int, bars: Int) -> List<(Name, Int)> { List.filled(guests, ("Ada", bars)) }

test "however the tempo changes, each hit comes one step after the one before" {
  (slow, fast) = each((50, 180), (60, 75), (100, 150), (119, 120))
  var rng = random.new(slow)
  tier = tier_with(crowd(16, 0b1), steps: 16, pin: none)
  tab = open_saved(Party { tiers: [tier], bars: 1, tempo: slow })
  tab.set_frame_rate(4)
  tab.click("Play")
  for turn in 0..12 {
    tab.type("Tempo", "{if turn % 2 == 0 { slow } else { fast }}")

    // A hidden tab books much further ahead.
    is_hidden = rng.below(4) == 0
    if is_hidden { tab.hide() }
    wait(Duration.from_ms(rng.below(700)))
    if is_hidden { tab.show() }
  }

  wait(2s)
  times = heard(:kick)
  gaps = List.filled_by(times.size - 1, i => times[i + 1] - times[i])
  (shortest, longest) = (15_000 / fast, 15_000.ceil_div(slow))
  expect gaps.filter(gap => not (shortest <= gap <= longest)) == []
  expect gaps[gaps.size - 1] <= shortest + 1
}

// Two bars of two seconds. The kick is on every beat of those that have a bit in `bars`.
fn open_kicks(bars: Int) -> BrowserTab {
  tab = open_saved(Party { tiers: [tier_with(crowd(4, bars))], bars: 2, tempo: 120 })
  tab.set_frame_rate(4)
  tab
}

// Presses Play, and waits out the lead-in.
fn play_for(tab: BrowserTab, time: Duration) {
  tab.click("Play")
  wait(80ms + time)
}

test "a Hold that comes once the next bar is being booked holds that bar" {
  tab = open_kicks(0b01)
  play_for(tab, 1900ms)
  tab.click("Hold this bar")
  expect tab.attribute("Hold this bar", "aria-pressed") == "true"
  expect position(tab) == "Bar 1 of 2 Holding"
  wait(5s)
  expect heard(:kick) == [0, 500, 1000, 1500] and position(tab) == "Bar 2 of 2 Holding"
}

test "a Hold that comes in time holds this bar, downbeat and all" {
  tab = open_kicks(0b01)
  play_for(tab, 1000ms)
  tab.click("Hold this bar")
  wait(4.6s)
  expect heard(:kick) == List.filled_by(12, beat => beat * 500)
  expect position(tab) == "Bar 1 of 2 Holding"
}

test "a bar that's let go once its repeat is being booked goes round once more" {
  tab = open_kicks(0b10)
  tab.click("Hold this bar")
  top = now() + lead_in
  play_for(tab, 1900ms)
  tab.click("Hold this bar")
  expect tab.attribute("Hold this bar", "aria-pressed") == "false"
  wait(2050ms)
  expect position(tab) == "Bar 1 of 2 Round 1"
  wait(100ms)
  expect position(tab) == "Bar 2 of 2 Round 1"
  wait(1.8s)
  expect heard(:kick) == [0, 500, 1000, 1500]
  expect (Speaker.play.calls[0].args.at - top - 4.0).abs() < 0.001
}

// Each bar has a drum of its own, on every step. A bar that's added sounds like the third.
test "each bar that's heard is the whole of the bar that shows, whenever the way on is changed" {
  set_time_limit(120s)
  var rng = random.new(each(0..4))
  drums = [Drum.kick, Drum.snare, Drum.hat]
  flavors = [Flavor.lemon, Flavor.chocolate, Flavor.strawberry]
  tiers = List.filled_by(
    3,
    bar => tier_with(crowd(16, 1 << bar), steps: 16, flavor: flavors[bar], drum: drums[bar]),
  )
  tab = open_saved(Party { tiers, bars: 3, tempo: 120 })
  tab.set_frame_rate(4)
  play_for(tab, 100ms)
  var seen = List<Drum>()
  for _ in 0..16 {
    bar = tab.texts(css(".bar[aria-pressed=true]"))[0].to_int() else panic("no bar")
    seen.extend(List.filled(16, drums[min(bar, 3) - 1]))

    // These take two seconds in all. A hidden tab books much further ahead.
    for pause in [1200ms, 450ms, 100ms, 100ms, 30ms, 120ms] {
      is_hidden = rng.below(4) == 0
      if is_hidden { tab.hide() }
      wait(pause)
      if is_hidden { tab.show() }
      match rng.below(8) {
        0 => tab.click(role(:button, "Hold this bar"))
        1 => tab.press("h")
        2 if tab.has_text(css(".position"), "Bar 3 of 3") => tab.click("Add a bar")
        else => {}
      }
    }
  }

  played = drums.flat_map(drum => heard(drum).map(time => (time, drum.name))).sorted()
  expect played[..seen.size] == List.filled_by(seen.size, step => (step * 125, seen[step].name))
}

test "a bar that's added once the next round is being booked waits for that round" {
  tab = open_kicks(0b01)
  play_for(tab, 3900ms)
  tab.click("Add a bar")
  wait(1.8s)
  expect position(tab) == "Bar 1 of 3 Round 2"
  expect heard(:kick) == [0, 500, 1000, 1500, 4000, 4500, 5000, 5500]
}

test "a late Hold counts in this bar after all, once Pause has silenced what was booked" {
  tab = open_kicks(0b01)
  play_for(tab, 1900ms)
  tab.click("Hold this bar")
  tab.click("Pause")
  play_for(tab, 2100ms)
  expect position(tab) == "Bar 1 of 2 Holding"
}

test "the next round follows, if the bar that was being booked is removed" {
  tab = open_kicks(0b11)
  play_for(tab, 1900ms)
  tab.click("Remove the last bar")
  wait(1.8s)
  expect position(tab) == "Bar 1 of 1 Round 2"
  expect heard(:kick) == List.filled_by(8, beat => beat * 500)
}
