// The weather, the animals and the glints that the tests on the simulated board are made of.
import trapwake { Direction, Thresholds }
import trapwake/scene { Glint, Visit, Weather }

// ---- Weather.

pub const day = Weather { celsius: 15.0, lux: 20_000.0 }
pub const night = Weather { celsius: 8.0, lux: 0.0 }
pub const windy_afternoon = Weather { celsius: 25.0, lux: 20_000.0, grass: 140.0 }

// In this air the thresholds start at 80 and 160, and an animal's pulses are 20 times its size.
pub const mild = Weather { celsius: 10.0, lux: 20_000.0 }
pub const mild_night = Weather { ..mild, lux: 0.0 }
pub const resting = Thresholds { hint: 80, confirm: 160 }

// The filter moves a little after 30 s in both, and the sensor is ignored until about 31.5 s.
pub const dusk = [Weather { ..mild, at: 25s, lux: 100.0 }, Weather { ..mild_night, at: 26s }]
pub const dawn = [Weather { ..mild_night, at: 15s }, Weather { ..mild, at: 16s, lux: 100.0 }]

// A night that's lit by headlights for this long.
pub fn headlights(at: Duration, length: Duration) -> List<Weather> {
  lit = Weather { ..mild, lux: 500.0 }
  [
    Weather { ..mild_night, at: at - 1us },
    Weather { ..lit, at },
    Weather { ..lit, at: at + length },
    Weather { ..mild_night, at: at + length + 1us },
  ]
}

// ---- Animals.

pub fn fox(at: Duration, crossing: Duration = 2s, is_from_left: Bool = true) -> Visit {
  Visit { at, crossing, size: 35.0, is_from_left }
}

pub fn deer(at: Duration, crossing: Duration = 3s, is_from_left: Bool = true) -> Visit {
  Visit { at, name: "deer", crossing, size: 90.0, is_from_left }
}

// A smaller and quicker deer.
pub fn hind(at: Duration, is_from_left: Bool = true) -> Visit {
  Visit { at, name: "hind", crossing: 2s, size: 75.0, is_from_left }
}

// So many like the first, each arriving one crossing and any lag after the last. Each is named for
// its position, from 1.
pub fn in_file(count: Size, first: Visit, lag: Duration = 0s) -> List<Visit> {
  spacing = first.crossing + lag
  List.filled_by(count, index => Visit {
    ..first,
    at: first.at + spacing * index,
    name: "{index + 1}",
  })
}

// The names of the first so many in a file.
pub fn names(count: Size) -> List<Text> { List.filled_by(count, index => "{index + 1}") }

pub fn heading(is_from_left: Bool) -> Direction {
  if is_from_left { :left_to_right } else { :right_to_left }
}

// ---- Glints.

pub fn glints_at(times: [Duration], counts: F64 = 900.0) -> List<Glint> {
  times.map(at => Glint { at, counts })
}

// These make the trap wary from 63 s until 663 s.
pub const five_glints = glints_at([20s, 30s, 40s, 50s, 60s])

// ---- Drawn inputs.

pub type Percent = Int where 0 <= it <= 100

pub fn between(low: Duration, high: Duration, part: Percent) -> Duration {
  low + (high - low) * part / 100
}

// From a hare to a deer.
pub fn body_size(part: Percent) -> F64 { 20.0 + 0.7 * F64(part) }
