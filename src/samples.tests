// Ordinary values, for a test to change the fields that it's about.
import ./scenario { Site }

pub fn site() -> Site {
  Site { latitude: -18.14, longitude: 178.44, altitude_m: 10.0 }
}
