// Ordinary values, for a test to change the fields that it's about.
import ./scenario { Dish, Satellite, Site }

pub fn site() -> Site {
  Site {
    latitude: -18.14,
    longitude: 178.44,
    altitude_m: 10.0,
    rain_mm_h: 100.0,
    rain_height_km: 5.0,
    availability_percent: 99.5,
    margin_db: 1,
    bandwidth: 1,
  }
}

pub fn satellite() -> Satellite {
  Satellite {
    longitude: 170.0,
    capacity: 100,
    frequency_ghz: 12.0,
    eirp_dbw: 48.0,
    carrier_mhz: 30.0,
    required_cn_db: 5.0,
    air_loss_db: 0.1,
    rain_k: 0.024,
    rain_alpha: 1.15,
  }
}

pub fn dish() -> Dish { Dish { diameter_m: 1.2, efficiency: 0.65, noise_k: 100.0 } }
