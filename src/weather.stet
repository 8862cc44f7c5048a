// The weather on the Arctic Circle, by the days and weeks of calendar.stet.
import math { tau }
import random
import ./calendar { Week }
import ./plot { Side }

const latitude = 66.5

// The share of the sun's direct light that gets through.
pub table Sky | sunshine: F64 {
  clear       | 1.0
  hazy        | 0.55
  overcast    | 0.1
}

// A week's weather. `celsius` is the mean of its days and nights.
pub data Weather { celsius: Int, sky: Sky }

// The sunlight at one hour, in watts per square meter: the beam's three components, and the glow of
// the sky and the snowfields, which falls on everything.
pub data Sunlight { up: F64, east: F64, north: F64, glow: F64 }

// What it's like outdoors at one hour of the day.
pub data Outdoors { hour: Int, celsius: F64, sunlight: Sunlight }

// Returns what the forecast says of a week, and then what really happens.
pub fn of_week(seed: Int, week: Week) -> (Weather, Weather) {
  var rng = random.stream(seed, 2 * calendar.weeks_before(week))
  forecast = Weather {
    celsius: usual_celsius(calendar.first_day(week) + 3) + rng.between(-3, 3),
    sky: Sky.all[rng.below(3)],
  }

  sky = if rng.chance(0.3) { Sky.all[rng.below(3)] } else { forecast.sky }
  (forecast, Weather { celsius: forecast.celsius + rng.between(-2, 2), sky })
}

fn usual_celsius(day: Int) -> Int {
  celsius = 4.0 - 13.0 * (tau * F64(day + 18) / 365.0).cos()
  celsius.round().to_int() else panic("a cosine is finite")
}

pub fn Weather.outdoors(self, day: Int, hour: Int) -> Outdoors {
  // Afternoons are warmest, and clouds even the day out.
  swing = (2.0 + 3.0 * @sky.sunshine) * (tau * F64(hour - 14) / 24.0).cos()
  Outdoors { hour, celsius: F64(@celsius) + swing, sunlight: sunlight(day, hour, @sky) }
}

fn sunlight(day: Int, hour: Int, sky: Sky) -> Sunlight {
  // The winter solstice was 42 days before opening.
  declination = (-23.44).to_radians() * (tau * F64(day + 42) / 365.0).cos()
  from_noon = tau * F64(hour - 12) / 24.0
  tilt = latitude.to_radians()
  toward_equator = declination.cos() * from_noon.cos()
  up = tilt.sin() * declination.sin() + tilt.cos() * toward_equator
  if up <= 0.0 {
    return Sunlight { up: 0.0, east: 0.0, north: 0.0, glow: 0.0 }
  }

  // A low sun shines through more air.
  beam = 1_000.0 * (-0.15 / up).exp() * sky.sunshine
  Sunlight {
    up: beam * up,
    east: -beam * declination.cos() * from_noon.sin(),
    north: beam * (tilt.cos() * declination.sin() - tilt.sin() * toward_equator),
    glow: 200.0 * up,
  }
}

pub fn Sunlight.on_roof(self) -> F64 { @up + @glow }

pub fn Sunlight.on_wall(self, facing: Side) -> F64 {
  max(F64(facing.across) * @east - F64(facing.down) * @north, 0.0) + @glow / 2.0
}
