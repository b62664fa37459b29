// A simulated place to put the trap, and what a two-element heat sensor would see there.

pub module

import math { pi, tau }
import random

// The weather at one moment. Between two of them, it changes evenly.
pub data Weather {
  at: Duration = 0s,
  celsius: F64,
  lux: F64,
  grass: F64 = 0.0,  // The signal from waving grass at the top of a gust, in counts.
}

// An animal that walks through the sensor's view.
pub data Visit {
  at: Duration,
  name: Text = "fox",
  crossing: Duration = 2s,  // How long it takes to pass both elements.
  size: F64 = 40.0,  // Its pulses' height, in counts for each degree that it's warmer than the air.
  is_from_left: Bool = true,
} where crossing > 0s

// The sun comes out and catches one element, which makes a single pulse and a small rebound.
pub data Glint { at: Duration, counts: F64 = 900.0 }

// A loose wire makes a square pulse, with no rebound.
pub data Spike { at: Duration, counts: F64 = 30_000.0 }

const coat_celsius = 30.0
const glint_length = 1s
const spike_length = 100ms
const hiss_counts = 6.0
const gust_length = 8s

pub type Scene {
  weather: List<Weather>,
  pub readonly visits: List<Visit>,
  glints: List<Glint>,
  spikes: List<Spike>,
  longest_crossing: Duration,
  seed: u64,
} where weather.size > 0

// The lists may be in any order. The seed chooses the gusts and the sensor's hiss.
pub fn Scene.new(
  weather: [Weather],
  visits: [Visit] = [],
  glints: [Glint] = [],
  seed: u64 = 0,
  spikes: [Spike] = [],
) -> Scene {
  require weather.size > 0

  Scene {
    weather: weather.sorted_by(each => each.at),
    visits: visits.sorted_by(visit => visit.at),
    glints: glints.sorted_by(glint => glint.at),
    spikes: spikes.sorted_by(spike => spike.at),
    longest_crossing: visits.map(visit => visit.crossing).max() else 0s,
    seed,
  }
}

pub fn Scene.weather_at(self, at: Duration) -> Weather {
  next = @weather.partition_point(each => each.at <= at)
  if next == 0 { return Weather { ..@weather[0], at } }

  before = @weather[next - 1]
  after = @weather.get(next) else return Weather { ..before, at }
  part = fraction(at - before.at, after.at - before.at)
  Weather {
    at,
    celsius: mix(before.celsius, after.celsius, part),
    lux: mix(before.lux, after.lux, part),
    grass: mix(before.grass, after.grass, part),
  }
}

// The left element minus the right, in counts.
pub fn Scene.signal(self, at: Duration) -> F64 {
  weather = @weather_at(at)
  var signal = hiss_counts * (2.0 * noise(~@seed, at.ms()) - 1.0)
  if weather.grass != 0.0 { signal += weather.grass * @gust(at) * sway(at) }

  for visit in @visits_around(at) {
    height = visit.size * (coat_celsius - weather.celsius)
    signal += pulse_pair(at - visit.at, visit.crossing)
      * if visit.is_from_left { height } else { -height }
  }

  for glint in @glints[@glints.partition_point(glint => glint.at < at - glint_length)..] {
    if glint.at > at { break }
    wave = pulse_pair(at - glint.at, glint_length)
    signal += glint.counts * max(wave, wave / 5.0)
  }

  for spike in @spikes[@spikes.partition_point(spike => spike.at <= at - spike_length)..] {
    if spike.at > at { break }
    signal += spike.counts
  }

  signal
}

// The animal that a picture would show. The lens sees further to each side than the sensor does.
pub fn Scene.subject(self, at: Duration) -> Visit? {
  @visits_around(at).last_where(visit => at - visit.at <= visit.crossing * 7 / 4)
}

// The visits that have begun, and that may not be out of sight yet.
fn Scene.visits_around(self, at: Duration) -> [Visit] {
  begun = @visits[..@visits.partition_point(visit => visit.at <= at)]
  begun[begun.partition_point(visit => visit.at < at - @longest_crossing * 2)..]
}

// The wind's strength, which wanders between a fifth and the whole of its peak.
fn Scene.gust(self, at: Duration) -> F64 {
  index = at / gust_length
  part = fraction(at - gust_length * index, gust_length)
  smoothed = (1.0 - (pi * part).cos()) / 2.0
  mix(0.2, 1.0, mix(noise(@seed, index), noise(@seed, index + 1), smoothed))
}

// Long stems and short ones, which swing at about the pace of a passing animal.
fn sway(at: Duration) -> F64 {
  seconds = at.float_seconds()
  0.75 * (tau * 0.83 * seconds).sin() + 0.25 * (tau * 1.9 * seconds).sin()
}

// A positive pulse and then a negative one, each of height 1. It's zero before and after them.
internal fn pulse_pair(since: Duration, length: Duration) -> F64 {
  if 0s <= since < length { (tau * fraction(since, length)).sin() } else { 0.0 }
}

fn fraction(part: Duration, whole: Duration) -> F64 { F64(part.micros()) / F64(whole.micros()) }

fn mix(from: F64, to: F64, part: F64) -> F64 { from + (to - from) * part }

// A number from 0 to 1 that depends only on its arguments, so that the scene is the same however
// often the driver looks at it.
fn noise(seed: u64, index: Int) -> F64 {
  var generator = random.stream(seed, index)
  generator.float()
}
