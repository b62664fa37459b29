// Summer days in a meadow: cool, still nights, and hot afternoons with wind in the grass.
import random
import trapwake/scene { Glint, Scene, Visit, Weather }

const one_day = [
  Weather { at: 0h, celsius: 11.0, lux: 0.0 },
  Weather { at: 5h, celsius: 8.0, lux: 0.0 },
  Weather { at: 6h, celsius: 10.0, lux: 400.0 },
  Weather { at: 9h, celsius: 17.0, lux: 30_000.0, grass: 60.0 },
  Weather { at: 14h, celsius: 25.0, lux: 90_000.0, grass: 140.0 },
  Weather { at: 18h, celsius: 21.0, lux: 20_000.0, grass: 50.0 },
  Weather { at: 20h, celsius: 17.0, lux: 300.0 },
  Weather { at: 21h, celsius: 15.0, lux: 0.0 },
]

table Animal | size: F64 | crossing: Duration {
  deer       | 90.0      | 3s
  badger     | 45.0      | 4s
  fox        | 35.0      | 1500ms
  hare       | 20.0      | 800ms
}

const herd_size = 6

// An animal comes once in every two hours, a herd of deer passes in file at ten each night, and
// the sun glints once in each hour of the afternoon.
pub fn meadow(days: Int, seed: u64) -> Scene {
  var dice = random.new(seed)
  var weather = List<Weather>(), visits = List<Visit>(), glints = List<Glint>()
  for day in 0..days {
    midnight = 24h * day
    for each in one_day { weather.push(Weather { ..each, at: midnight + each.at }) }
    for hour in 12..18 {
      glints.push(Glint { at: midnight + 1h * hour + 1s * dice.below(3600) })
    }

    deer = Animal.deer
    for index in 0..herd_size {
      at = midnight + 22h + deer.crossing * index
      visits.push(Visit { at, name: deer.name, crossing: deer.crossing, size: deer.size })
    }

    for hour in 0..24 by 2 {
      animal = Animal.all[dice.below(Animal.all.size)]
      visits.push(Visit {
        at: midnight + 1h * hour + 1m + 1s * dice.below(7000),
        name: animal.name,
        crossing: animal.crossing * dice.between(70, 130) / 100,
        size: animal.size,
        is_from_left: dice.chance(0.5),
      })
    }
  }

  Scene(weather, visits, glints, seed)
}
