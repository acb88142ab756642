// Whether a direction in the sky can be seen from a site.
import ./scenario { Azimuth, Degrees, Obstacle }

// Returns how far one turns clockwise to get from one azimuth to another.
spec fn clockwise_turn(start: Azimuth, end: Azimuth) -> Int {
  if start <= end { end.units - start.units } else { end.units - start.units + 36_000 }
}

// An obstacle includes both of its edges, and may run through north.
pub inline fn spans(obstacle: Obstacle, azimuth: Azimuth) -> Bool {
  claim if 0 < azimuth < 360 {
    result
      == (clockwise_turn(obstacle.from_azimuth, azimuth)
        <= clockwise_turn(obstacle.from_azimuth, obstacle.to_azimuth))
  }

  // North is both 0 and 360, and is hidden whichever way it's written.
  claim if azimuth == 0 or azimuth == 360 {
    result
      == (obstacle.from_azimuth == 0
        or obstacle.to_azimuth == 360
        or obstacle.from_azimuth > obstacle.to_azimuth
        or obstacle.from_azimuth == 360
        or obstacle.to_azimuth == 0)
  }

  (start, end) = (obstacle.from_azimuth, obstacle.to_azimuth)
  if azimuth == 0 or azimuth == 360 { return start > end or start == 0 or end == 360 }

  // It's worked out without a branch, since no processor could predict one.
  Int(azimuth >= start) + Int(azimuth <= end) + Int(start > end) == 2
}

// Whether this many hundredths of a degree is the skyline's elevation at an azimuth: the highest
// obstacle there, or else the horizon.
pub spec fn is_height(obstacles: [Obstacle], azimuth: Azimuth, units: Int) -> Bool {
  units >= 0
    and (every obstacle in obstacles {
      if spans(obstacle, azimuth) { units >= obstacle.elevation.units }
    })
    and (units == 0 or any obstacle in obstacles {
      spans(obstacle, azimuth) and units == obstacle.elevation.units
    })
}

pub inline fn height(obstacles: [Obstacle], azimuth: Azimuth) -> Degrees {
  claim is_height(obstacles, azimuth, result.units)

  var highest: Degrees = 0
  for obstacle in obstacles {
    highest = max(highest, Degrees.units(obstacle.elevation.units * Int(spans(obstacle, azimuth))))
  }

  highest
}

// A direction that only touches the skyline is hidden, so rounding an angle can't bring it into
// view.
pub fn is_clear(obstacles: [Obstacle], azimuth: Azimuth, elevation: Degrees) -> Bool {
  claim result
    == (elevation > 0 and every obstacle in obstacles {
      if spans(obstacle, azimuth) { elevation > obstacle.elevation }
    })

  elevation > height(obstacles, azimuth)
}
