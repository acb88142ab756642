// Ordinary values, for a test to change the fields that it's about.
import ./input { Sheets }
import ./scenario { Dish, Installed, Satellite, Scenario, Site }
import ./sites { Network }
import ./survey { Survey }

pub fn site() -> Site {
  Site {
    name: "Suva",
    latitude: -18.14,
    longitude: 178.44,
    altitude_m: 10.0,
    rain_mm_h: 100.0,
    rain_height_km: 5.0,
    availability_percent: 99.5,
    margin_db: 1,
    bandwidth: 1,
  }
}

pub fn satellite() -> Satellite {
  Satellite {
    name: "Tern",
    longitude: 170.0,
    capacity: 100,
    frequency_ghz: 12.0,
    eirp_dbw: 48.0,
    carrier_mhz: 30.0,
    required_cn_db: 5.0,
    air_loss_db: 0.1,
    rain_k: 0.024,
    rain_alpha: 1.15,
  }
}

pub fn dish() -> Dish {
  Dish { name: "Standard", diameter_m: 1.2, efficiency: 0.65, noise_k: 100.0 }
}

// With no `installed`, it's as if the folder had no installed.csv.
pub fn survey_of(take scenario: Scenario, installed: Installed? = none) -> Survey {
  Survey(Network { ..Network(scenario), installed })
}

pub const sites_header = "name,latitude,longitude,altitude_m,rain_mm_h,rain_height_km,"
  + "availability_percent,margin_db,bandwidth\n"

pub const marked_sites_header = sites_header.replace("\n", ",can_visit\n")

pub const skyline_header = "site,from_azimuth,to_azimuth,elevation\n"

pub const satellites_header = "name,longitude,capacity,frequency_ghz,eirp_dbw,carrier_mhz,"
  + "required_cn_db,air_loss_db,rain_k,rain_alpha\n"

pub const dishes_header = "name,diameter_m,efficiency,noise_k\n"

pub const installed_header = "site,satellite,dish\n"

// The same site, satellite and dish, as a planner would write them.
pub fn sheets() -> Sheets {
  Sheets {
    sites: sites_header + "Suva,-18.14,178.44,10,100,5,99.5,1,1\n",
    skyline: skyline_header,
    satellites: satellites_header + "Tern,170,100,12,48,30,5,0.1,0.024,1.15\n",
    dishes: dishes_header + "Standard,1.2,0.65,100\n",
  }
}
