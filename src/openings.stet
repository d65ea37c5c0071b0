// How open each band is at each minute of the weekend.
//
// The stations are all in Europe, so they share one day and night. The sun gives each band its
// daily rhythm, and Perlin noise makes one day, and one seed, unlike another.
import math { tau }
import random
import extra/perlin
import ./bands { Band, Minute, contest_minutes }

// 0 is a closed band, and 1000 is the best opening that any band can have.
pub type Strength = Int where 0 <= it <= 1000

// A band is closed while its level is below 0, and fully open above 1. The level is `mean`, plus a
// daily wave of height `swing` that peaks at `best_hour`, plus noise. `traffic` is how busy the
// band can get, compared with the busiest.
data Habit { best_hour: F64, mean: F64, swing: F64, traffic: F64 }

table habit(band: Band) -> Habit {
  :m160 => Habit { best_hour: 0.0, mean: 0.0, swing: 0.8, traffic: 0.45 }
  :m80  => Habit { best_hour: 23.0, mean: 0.2, swing: 0.7, traffic: 0.75 }
  :m40  => Habit { best_hour: 20.0, mean: 0.6, swing: 0.3, traffic: 0.9 }
  :m20  => Habit { best_hour: 12.5, mean: 0.4, swing: 0.55, traffic: 1.0 }
  :m15  => Habit { best_hour: 11.5, mean: 0.1, swing: 0.8, traffic: 0.85 }
  :m10  => Habit { best_hour: 11.5, mean: -0.15, swing: 0.95, traffic: 0.7 }
}

pub type Openings { by_band: List<List<Strength>> }

pub fn Openings.new(seed: u64) -> Openings {
  var rng = random.new(seed), by_band = List<List<Strength>>()
  for band in Band.all {
    // Drift moves the times at which the band opens and closes, and fading varies it in between.
    drift = perlin.Noise { grid_spacing: 16.0, seed: rng.next(), octaves: 2 }
    fading = perlin.Noise { grid_spacing: 7.0, seed: rng.next() }
    by_band.push(List.filled_by(contest_minutes, minute => {
      hour = F64(minute) / 60.0
      strength_of(habit(band), hour, drift.sample(hour, 0.37), fading.sample(hour, 0.37))
    }))
  }

  Openings { by_band }
}

pub fn Openings.strength(self, band: Band, minute: Minute) -> Strength {
  @by_band[Int(band)][minute]
}

pub spec fn Openings.is_open(self, band: Band, minute: Int) -> Bool {
  curve = @by_band.get(Int(band)) else return false
  (curve.get(minute) else 0) > 0
}

pub fn Openings.total_strength(self) -> Int { @by_band.sum(curve => curve.sum()) }

// `drift` and `fading` are from -1 to 1.
fn strength_of(usual: Habit, hour: F64, drift: F64, fading: F64) -> Strength {
  daily_wave = (tau * (hour - usual.best_hour) / 24.0).cos()
  level = usual.mean + usual.swing * daily_wave + 0.3 * drift
  share = usual.traffic * smoothstep(level) * (0.75 + 0.25 * fading)
  (1000.0 * share).round().to_int(0, 1000) else panic("each factor is from 0 to 1")
}

// Rises from 0 to 1 with no corner at either end.
fn smoothstep(level: F64) -> F64 {
  x = level.clamp(0.0, 1.0)
  x * x * (3.0 - 2.0 * x)
}
