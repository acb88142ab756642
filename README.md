# Dishes for Island Branches

`dishplan` works out the pointing angles and rain margins of thousands of remote branches, and gives each a satellite with room and the smallest dish that keeps it connected. It prints the installers' pointing cards, the branches that need a second kind of link and why, and how full each satellite is.

    stet release -o out/dishplan
    out/dishplan example

The report for the folder example/ begins like this, and all of it is in test/example.out.

    POINTING CARDS: 7

    Suva
      Satellite  Tern at 172° E
      Dish       Large, 1.80 m
      Azimuth    340.05° clockwise from true north
      Elevation  67.48°, over a skyline of 14.00°
      Distance   36200 km
      Bandwidth  12 units
      Rain loss  up to 5.47 dB for 99.9% of the year
      Spare      5.47 dB in that rain, and 2.00 dB is required

It exits with 0 when it has printed a plan, even one that leaves branches out, with 1 for a mistake in a file, with 2 for a wrong command line or a file that can't be read, and with 3 if output was lost. On four cores, with 24 satellites and 8 dishes, 5,000 branches take about 0.1 s and 500,000 take about 6 s.

## The input
The folder has four CSV files in UTF-8, each with a header row. Every column below is required, in any order, and other columns are ignored. North and east are positive. Skyline angles, `margin_db` and `diameter_m` take at most two decimal places.

| sites.csv | |
|-|-|
| `name` | |
| `latitude`, `longitude`, `altitude_m` | Where the branch is, in degrees and in meters above sea level |
| `rain_mm_h` | The rainfall that's exceeded for 0.01% of the year |
| `rain_height_km` | How high the rain reaches above sea level, which is about 5 in the tropics |
| `availability_percent` | How much of the year the link has to work, from 95 to 99.999 |
| `margin_db` | The rain margin: the signal that must be left to spare in the heaviest rain of that time |
| `bandwidth` | In whole units |

| skyline.csv | A site may have any number of rows, and with none its skyline is the horizon |
|-|-|
| `site` | A name from sites.csv |
| `from_azimuth`, `to_azimuth` | The blocked directions, clockwise from true north. 350 to 10 runs through north, and 0 to 360 is all around |
| `elevation` | How high the sky is blocked there |

| satellites.csv | |
|-|-|
| `name`, `longitude` | A geostationary satellite |
| `capacity` | In the same units as `bandwidth` |
| `frequency_ghz`, `eirp_dbw`, `carrier_mhz` | The frequency, power and width of its carrier |
| `required_cn_db` | The carrier-to-noise ratio that a modem needs |
| `air_loss_db` | The loss through clear air, straight up |
| `rain_k`, `rain_alpha` | Rain of R mm/h costs k × R^alpha dB for each kilometer, as in ITU-R P.838 |

| dishes.csv | |
|-|-|
| `name`, `diameter_m` | |
| `efficiency` | As a fraction, such as 0.65 |
| `noise_k` | The noise temperature of the dish and its receiver, without the sky |

## How it plans
SIMD loops find each site's angles and distance on the WGS 84 ellipsoid, its rain loss by the method of ITU-R P.618, and its spare signal with each dish and satellite, counting the noise that rain adds. Then each site, starting with those that need the least bandwidth, takes the satellite with room that needs the smallest dish. If none has room, earlier sites are moved to their other satellites to make some.

## What's proved, and what's tested
These are proved of every plan, given the angles and the spare signal that were calculated:
- No site is assigned a satellite at or below its skyline.
- The bandwidth of a satellite's sites never adds up to more than its capacity.
- Each connected site gets its full bandwidth, and the smallest listed dish that meets its rain margin on its satellite.
- No site is left out, or has a larger dish than it would need elsewhere, while a satellite that would do better has enough capacity left for it.

These are only tested:
- The angles, the distance, the rain loss and the spare signal, against plain versions of the formulas on generated inputs, and a few fixed cases.
- Reading the files, and printing the plan with each branch in it once. A script checks the printed plan for 50,000 sites.
- That planning finishes without a panic. That the spare signal is a number in range is checked on every run.
- That when all sites need the same bandwidth, no other plan connects more of them.

With mixed bandwidths, another plan may connect a few more sites. Two sites might also get smaller dishes by trading satellites, which isn't tried.
