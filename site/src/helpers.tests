// Ways to read the page back, for the page tests.
import test_tabs { BrowserTab, css }
import ./drum { Sound }
import ./speaker { Speaker }

// The angles of the matching lines on the cake, in degrees, in clockwise order.
pub fn angles(tab: BrowserTab, selector: Str) -> List<F64> {
  var found = List<F64>()
  for nth in 1..=tab.count(css(selector)) {
    transform = tab.attribute(css(":nth-child({nth} of {selector})"), "transform") else ""
    found.push(
      transform.replace("rotate(", "").replace(")", "").to_float() else panic("{transform}")
    )
  }

  found.sort_with((a, b) => a < b)
  found
}

// A speaker that makes no sound. What it was asked to play is in `Speaker.play.calls`.
pub data QuietSpeaker {}

pub QuietSpeaker is Speaker {
  fn wake(self) -> Speaker.wake { :ready }
  fn latency(self) -> F64 { 0.0 }
  fn prepare(self, _sound: Sound) {}
  fn play(self, _sound: Sound, _gain: F64, _at: F64) {}
  fn hush(self) {}
}
