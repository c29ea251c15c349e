// Makes each drum's sound from sine waves and filtered noise.
import math { tau }
import random
import ./drum { Drum, Sound }

pub const sample_rate = 44_100

const middle_c = 261.63

// The sound's samples, which peak at its drum's level, and start and end in silence.
pub fn render(sound: Sound) -> List<F32> {
  length = samples_in(sound.drum.seconds)
  hiss = noise(length, hiss_hertz(sound.drum))
  pitch = middle_c * 2.0.pow(F64(sound.semitones()) / 12.0)
  raw = List.filled_by(length, i => {
    t = F64(i) / F64(sample_rate)
    voice(sound.drum, pitch, t, hiss[i]) * edge_fade(t, sound.drum.seconds)
  })

  var peak = 0.0
  for sample in raw { peak = max(peak, sample.abs()) }
  raw.map(sample => F32(sample / peak * sound.drum.level))
}

pub fn samples_in(seconds: F64) -> Int {
  (seconds * F64(sample_rate)).round().to_int() else panic("a sound can't last that long")
}

// A drum's level `t` seconds after it's hit. Only the tuned ones use `pitch`.
fn voice(drum: Drum, pitch: F64, t: F64, hiss: F64) -> F64 {
  match drum {
    // The kick is overdriven a little, which gives a small speaker some overtones to play.
    :kick => (2.0 * skin(50.0, 120.0, t) * decay(t, 0.11)).tanh() + 0.4 * hiss * decay(t, 0.004)
    :snare => 0.6 * skin(185.0, 60.0, t) * decay(t, 0.045) + 1.4 * hiss * decay(t, 0.06)
    :clap => hiss
      * if t < 0.027 {
        decay(t - (t / 0.009).floor() * 0.009, 0.004)
      } else {
        decay(t - 0.027, 0.055)
      }
    :hat => hiss * decay(t, 0.022)
    :shaker => hiss * (1.0 - decay(t, 0.012)) * decay(t, 0.028)
    :clave => partial(2350.0, 0.02, t) + 0.25 * partial(1180.0, 0.012, t)
    :cowbell => (clang(540.0, t) + clang(800.0, t)) * (decay(t, 0.015) + 0.5 * decay(t, 0.09))
    :conga => skin(215.0, 45.0, t) * decay(t, 0.085)
      + 0.3 * partial(490.0, 0.03, t)
      + 0.5 * hiss * decay(t, 0.008)
    :bass => partial(pitch / 4.0, 0.16, t)
      + 0.6 * partial(pitch / 2.0, 0.11, t)
      + 0.35 * partial(pitch * 0.75, 0.07, t)
      + 0.2 * partial(pitch, 0.04, t)
    :marimba => partial(pitch, 0.17, t)
      + 0.35 * partial(pitch * 4.0, 0.035, t)
      + 0.1 * partial(pitch * 9.2, 0.01, t)
    :glass => partial(pitch * 4.0, 0.26, t)
      + 0.4 * partial(pitch * 9.3, 0.09, t)
      + 0.2 * partial(pitch * 17.0, 0.03, t)
  }
}

table hiss_hertz(drum: Drum) -> F64 {
  :hat    => 9500.0
  :shaker => 6200.0
  :snare  => 3600.0
  :clap   => 1300.0
  else    => 2200.0
}

fn decay(t: F64, lifetime: F64) -> F64 { (-t / lifetime).exp() }

fn partial(hertz: F64, lifetime: F64, t: F64) -> F64 {
  (tau * hertz * t).sin() * decay(t, lifetime)
}

// A drumskin starts `bend` hertz sharp, and soon settles.
fn skin(hertz: F64, bend: F64, t: F64) -> F64 {
  settling = 0.025
  (tau * (hertz * t + bend * settling * (1.0 - decay(t, settling)))).sin()
}

// A square wave with its corners rounded off.
fn clang(hertz: F64, t: F64) -> F64 { (3.0 * (tau * hertz * t).sin()).tanh() }

// A sound that starts or stops abruptly has a click.
fn edge_fade(t: F64, seconds: F64) -> F64 { min(1.0, min(t / 0.001, (seconds - t) / 0.03)) }

// White noise through a band-pass biquad filter. The seed is fixed, so a drum always sounds the
// same.
fn noise(length: Int, hertz: F64) -> List<F64> {
  angle = tau * hertz / F64(sample_rate)
  (width, feedback) = (angle.sin() / 2.4, 2.0 * angle.cos())
  var rng = random.new(1), filtered = List<F64>(), last = 0.0, before_last = 0.0
  for _ in 0..length {
    next = (rng.float() * 2.0 - 1.0 + feedback * last - (1.0 - width) * before_last) / (1.0 + width)
    filtered.push(width * (next - before_last))
    (last, before_last) = (next, last)
  }

  filtered
}
