# Dishes for Island Branches

`dishplan` works out the pointing angles and rain margins of thousands of remote branches, and gives each a satellite with room and the smallest dish that keeps it connected. It prints the installers' pointing cards, the branches that need a second kind of link and why, and how full each satellite is.

    stet release -o out/dishplan
    out/dishplan example

The report for the folder example/ begins like this, and all of it is in test/example.out.

    POINTING CARDS: 7

    Suva
      Satellite  Tern at 172° E
      Dish       Large, 1.80 m
      Azimuth    340.05° clockwise from true north
      Elevation  67.48°, over a skyline of 14.00°
      Distance   36200 km
      Bandwidth  12 units
      Rain loss  up to 5.48 dB for 99.9% of the year
      Spare      5.47 dB in that rain, and 2.00 dB is required

It exits with 0 when it has printed a plan, even one that leaves branches out, with 1 for a mistake in a file, with 2 for a wrong command line or a file that can't be read, and with 3 if output was lost. On four cores, with 24 satellites and 8 dishes, 5,000 branches take about 0.01 s, and 500,000 take about 0.4 s and 70 MB. `python3 bench/islands.py FOLDER` writes that larger network.

## The input
The folder has four CSV files in UTF-8, each with a header row. Every column below is required, in any order, and other columns are ignored. North and east are positive. Skyline angles, `margin_db` and `diameter_m` take at most two decimal places.

| sites.csv | |
|-|-|
| `name` | |
| `latitude`, `longitude`, `altitude_m` | Where the branch is, in degrees and in meters above sea level |
| `rain_mm_h` | The rainfall that's exceeded for 0.01% of the year |
| `rain_height_km` | How high the rain reaches above sea level, which is about 5 in the tropics |
| `availability_percent` | How much of the year the link has to work, from 95 to 99.999 |
| `margin_db` | The rain margin: the signal that must be left to spare in the heaviest rain of that time |
| `bandwidth` | In whole units |

| skyline.csv | A site may have any number of rows, and with none its skyline is the horizon |
|-|-|
| `site` | A name from sites.csv |
| `from_azimuth`, `to_azimuth` | The blocked directions, clockwise from true north. 350 to 10 runs through north, and 0 to 360 is all around |
| `elevation` | How high the sky is blocked there |

| satellites.csv | |
|-|-|
| `name`, `longitude` | A geostationary satellite |
| `capacity` | In the same units as `bandwidth` |
| `frequency_ghz`, `eirp_dbw`, `carrier_mhz` | The frequency, power and width of its carrier |
| `required_cn_db` | The carrier-to-noise ratio that a modem needs |
| `air_loss_db` | The loss through clear air, straight up |
| `rain_k`, `rain_alpha` | Rain of R mm/h costs k × R^alpha dB for each kilometer, as in ITU-R P.838 |

| dishes.csv | |
|-|-|
| `name`, `diameter_m` | |
| `efficiency` | As a fraction, such as 0.65 |
| `noise_k` | The noise temperature of the dish and its receiver, without the sky |

## How it plans
Each site, starting with those that need the least bandwidth, takes the satellite with room that needs the smallest dish. If none has room, earlier sites are moved to their other satellites to make some.

A link's angles and distance are found on the WGS 84 ellipsoid, its rain loss by the method of ITU-R P.618, and its spare signal with each dish counts the noise that rain adds. SIMD loops first estimate every link in single precision, with an allowance for their error, and wherever that could change a choice, the link is worked out exactly. Every number on a card comes from the exact formulas.

| Part | In src/ | |
|-|-|-|
| Reading | bulk, rows, cells, names, sites | Every core reads pieces of the two large files. If anything is wrong or in doubt, input.stet reads them again plainly |
| Exact links | link, pointing, rain, signal, skyline, survey | Worked out when they're needed, and not kept |
| Estimates | ground, estimate, rough, offers, grades | Only the size of dish that each link needs is kept, in four bits where that's enough |
| Planning | allocate, plan, reshuffle, movers, tournament | One core seats the sites in order, while the others estimate ahead of it |
| Printing | report, page | One core writes while the others fill pages |

## What's proved, and what's tested
These are proved of the functions that a card is made with, given the angles, the obstacles and the spare signal that they're passed:
- The skyline in a direction is the highest obstacle there, counting its edges and those that run through north, or else the horizon.
- The dish that's picked meets the rain margin, no smaller listed dish does, and one is picked if any would do.

It's also proved that every site is in the order in which they're served.

These aren't proved of the plan, but are checked on every run, which stops with a panic if one fails:
- No card is printed for a satellite that's at or below the site's skyline, or on which no dish meets its rain margin.
- No site is put on a satellite that has less room left than its bandwidth. Keeping count of the room is only tested.

These are only tested:
- That every plan passes those checks, and that planning finishes without any other panic.
- That the bandwidth of a satellite's sites never adds up to more than its capacity, and that each connected site gets its full bandwidth.
- That no site is left out, or has a larger dish than it would need elsewhere, while a satellite that would do better has enough capacity left for it.
- The angles, the distance, the rain loss and the spare signal, against plain versions of the formulas on generated inputs, and a few fixed cases. That the spare signal is a number in range is checked on every run.
- That no estimate is further off than it allows for, on realistic and extreme inputs.
- Reading the files, where the quick reader is compared with the plain one.
- The whole report, with each branch in it once, against that of a plain planner (src/model.tests) on generated networks of up to 8,400 sites. One script checks the rules on the printed plan for 50,000 sites, and another that the report for 500,000 is what it was before the program was tuned.
- That when all sites need the same bandwidth, no other plan connects more of them.

With mixed bandwidths, another plan may connect a few more sites. Two sites might also get smaller dishes by trading satellites, which isn't tried.
