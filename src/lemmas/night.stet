// A fuller moon changes nothing in a track but its moonlight, which it never lessens.
part of night

// The nights are the same, except that this one's moon is at least as fully lit at every minute.
pub spec fn Night.only_has_a_fuller_moon_than(self, other: Night) -> Bool {
  identical(@lodge, other.lodge)
    and identical(@horizon, other.horizon)
    and @session == other.session
    and @lights.size == other.lights.size
    and every minute in 0..@lights.size {
      @lights[minute].only_has_a_fuller_moon_than(other.lights[minute])
    }
}

spec fn SunAndMoon.only_has_a_fuller_moon_than(self, other: SunAndMoon) -> Bool {
  identical(@sun_altitude, other.sun_altitude) and @moon.is_only_fuller_than(other.moon)
}

pub spec fn Sample.only_has_more_moonlight_than(self, other: Sample) -> Bool {
  identical(self, Sample { ..other, moon_glow: @moon_glow }) and @moon_glow >= other.moon_glow
}

pub proof fn fuller_table_makes_a_fuller_night(
  lodge: Lodge,
  horizon: Horizon,
  sun: SunTable,
  dim: MoonTable,
  bright: MoonTable,
  session: Session,
) {
  require bright.is_only_fuller_than(dim)

  claim if Night(lodge, horizon, sun, dim, session) returns less
      and Night(lodge, horizon, sun, bright, session) returns more {
    more.only_has_a_fuller_moon_than(less)
  }

  if Night(lodge, horizon, sun, dim, session) returns less
      and Night(lodge, horizon, sun, bright, session) returns more {
    prove every minute in 0..less.lights.size {
      more.lights[minute].only_has_a_fuller_moon_than(less.lights[minute])
    } by {
      almanac.fuller_table_gives_a_fuller_moon(dim, bright, lodge.location, session.time_of(minute))
    }
  }
}

pub proof fn fuller_moon_only_adds_glow(dim: Night, bright: Night, object: SkyObject) {
  require bright.only_has_a_fuller_moon_than(dim)

  claim if dim.track(object) returns less and bright.track(object) returns more {
    every minute in 0..less.size { more[minute].only_has_more_moonlight_than(less[minute]) }
  }

  if dim.track(object) returns less and bright.track(object) returns more {
    path = path_of(object, dim.lodge.location, dim.session)
    prove every minute in 0..less.size {
      more[minute].only_has_more_moonlight_than(less[minute])
    } by {
      sample_only_gains_glow(
        dim.lodge.sky,
        dim.lights[minute],
        bright.lights[minute],
        path[minute].center,
        ridge_passed(dim.horizon, path, minute),
      )
    }
  }
}

proof fn sample_only_gains_glow(
  sky: Sky,
  dim: SunAndMoon,
  bright: SunAndMoon,
  direction: Horizontal,
  ridge: F64,
) {
  require bright.only_has_a_fuller_moon_than(dim)

  claim if Sample(sky, dim, direction, ridge) returns less
      and Sample(sky, bright, direction, ridge) returns more {
    more.only_has_more_moonlight_than(less)
  }

  if sky.full_moon_glow(direction, dim.moon.direction) returns full {
    light.fuller_moon_glows_more(full, dim.moon.percent_lit, bright.moon.percent_lit)
  }
}
