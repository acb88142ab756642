# Dishes for Island Branches

A bank's island branches depend on satellites, and tropical rain can drown the signal. `dishplan` gives each branch a satellite that has room for it, and the smallest dish that keeps it connected in the rain. It prints a pointing card for each installer, and lists the branches that need a second kind of link. If you tell it which dishes are installed already, it plans around them.

## Making a plan
Build the program, and give it a folder of CSV files that describe your network.

```sh
stet release -o out/dishplan
out/dishplan example
```

The report begins like this, and test/example.out has all of it.

```text
POINTING CARDS: 7

Suva
  Satellite  Tern at 172° E
  Dish       Large, 1.80 m
  Azimuth    340.05° clockwise from true north
  Elevation  67.48°, over a skyline of 14.00°
  Distance   36200 km
  Bandwidth  12 units
  Rain loss  up to 5.48 dB for 99.9% of the year
  Spare      5.47 dB in that rain, and 2.00 dB is required
```

After the cards, it says why each of the other branches is left out, and how full each satellite is.

## Planning around installed dishes
List what's on each roof in installed.csv. This example adds four dishes to a copy of the same network.

```sh
mkdir -p tmp/bank
cp example/*.csv tmp/bank
cat > tmp/bank/installed.csv <<END
site,satellite,dish
Suva,Tern,Storm
Apia,Tern,Compact
Honiara,Albatross,Large
Pago Pago,Tern,Large
END
out/dishplan tmp/bank
```

Each card still names the smallest dish that would do, and now has a `Work` line too. An installed dish is kept whenever it meets the margin, and the report says where a branch that's left out loses its link. It ends with the visits to make and the dishes to order.

```text
VISITS: 5

Apia: replace Compact
Nuku'alofa: install
Funafuti: install
Avarua: install
Pago Pago: repoint from Tern, keep Large (3.74 dB spare)

DISHES TO ORDER: 4
```

Once the work is done, `--as-installed` prints the new installed.csv in place of the report. Save it under another name first, or the shell will empty the old file before it's read.

```sh
out/dishplan tmp/bank --as-installed > tmp/bank/next.csv && mv tmp/bank/next.csv tmp/bank/installed.csv
out/dishplan tmp/bank
```

Planning again then calls for no visit. The folders in test/cases/ have more examples, each with what it prints.

```text
VISITS: 0
```

### Who is served first
A branch is *working* if its installed satellite is above its skyline and its installed dish meets its rain margin there. Three groups are served in turn, each in the capacity that's left.
1. Working branches keep their satellites while capacity lasts, from the least bandwidth up, and then in listed order.
2. All other installed branches come next.
3. New branches come last.

Except for the held branches below, an earlier group is disturbed only by a single move that connects a branch which would be left out. A branch that needs a visit anyway is moved first, and then one whose installed dish will still do.

### Branches that can't be visited
A branch whose `can_visit` is `no` is *marked*. It gets no visit and no new dish, and keeps any row that it has in `--as-installed`. An unmarked branch has a row there only if it has a card.
- A marked branch that's working is never moved to make room.
- One that's new or isn't working gets no card, and takes no capacity. The report says that it can't be visited, unless it's installed and no visit could have helped.
- One that's working but doesn't fit in group 1 is *held*. Held branches are served before group 2, and as many others are repointed for one as it needs. If that isn't enough, groups 2 and 3 give up their seats on its satellite. Otherwise it loses its link until that satellite has room.

## The files
The folder has four CSV files in UTF-8, and may have installed.csv as a fifth. Each has a header row, and no two of its columns may have the same name. Every column below but `can_visit` is required, in any order. North and east are positive. Skyline angles, `margin_db` and `diameter_m` take at most two decimal places.

| sites.csv | |
|-|-|
| `name` | |
| `latitude`, `longitude`, `altitude_m` | Where the branch is, in degrees and in meters above sea level |
| `rain_mm_h` | The rainfall that's exceeded for 0.01% of the year |
| `rain_height_km` | How high the rain reaches above sea level, which is about 5 in the tropics |
| `availability_percent` | How much of the year the link has to work, from 95 to 99.999 |
| `margin_db` | The rain margin: the signal that must be left to spare in the heaviest rain of that time |
| `bandwidth` | In whole units |
| `can_visit` | `yes` or `no`, in any case. An empty cell, or no such column, means `yes`, and anything else is a mistake |

| skyline.csv | A site may have any number of rows, and with none its skyline is the horizon |
|-|-|
| `site` | A name from sites.csv |
| `from_azimuth`, `to_azimuth` | The blocked directions, clockwise from true north. 350 to 10 runs through north, and 0 to 360 is all around |
| `elevation` | How high the sky is blocked there |

| satellites.csv | |
|-|-|
| `name`, `longitude` | A geostationary satellite |
| `capacity` | In the same units as `bandwidth` |
| `frequency_ghz`, `eirp_dbw`, `carrier_mhz` | The frequency, power and width of its carrier |
| `required_cn_db` | The carrier-to-noise ratio that a modem needs |
| `air_loss_db` | The loss through clear air, straight up |
| `rain_k`, `rain_alpha` | Rain of R mm/h costs k × R^alpha dB for each kilometer, as in ITU-R P.838 |

| dishes.csv | |
|-|-|
| `name`, `diameter_m` | |
| `efficiency` | As a fraction, such as 0.65 |
| `noise_k` | The noise temperature of the dish and its receiver, without the sky |

| installed.csv | At most one row for a site, and one with none is a new branch |
|-|-|
| `site`, `satellite`, `dish` | Names from the other files, in any case |

## Limits
The plan isn't always the best one, since sharing out capacity is a packing puzzle.
- **The limit of one move can leave out thousands** in a large network. With mixed bandwidths or installed dishes, a branch may be left out if it takes several moves to make room for it.
- **A working branch can lose its link beside an empty satellite.** That happens to an unmarked one that doesn't fit in group 1, if keeping it takes two moves. A marked one gets several moves.
- **Check any held branch that loses its link.** Those that step aside for it each go straight to a satellite with room, so chains of moves aren't tried. Groups 2 and 3 may also hold room on another satellite that would have helped.
- **Stepping aside is searched in full for at most eight branches.** If more of a satellite's branches have somewhere to go, they're taken one at a time. That can miss a way to keep a held branch, or to leave one of group 1 alone.
- **The visits aren't always the fewest.** Keeping a held branch can take 11 where 2 would do. A branch of group 1 may be repointed where moving several others would have spared it, and in one rare case it stays repointed so that planning again calls for no visit (rule 11 in NOTES.md).
- **The dishes aren't always the smallest overall,** since two branches never trade satellites for smaller ones.

Two kinds of mistake in the files aren't noticed.
- **A misspelled optional column or file is ignored without a warning,** like any that the program doesn't know. With a column named `can visit`, no branch is marked. With `Installed.csv`, where case matters in file names, every branch is planned as new.
- **A file that's cut short may be read as it stands.** A skyline would then look lower than it is, and installed branches would be planned as new. Check that each file was copied whole.

## What's proved, and what's only tested
The proofs are about the plan that's worked out, in runs that finish without a panic. They all rely on three things that are only tested: reading the files, the exact formulas for a link, and printing the text. Below, a branch *could use* a satellite if that's above its skyline and some listed dish meets its margin there. A marked branch could use only the satellite that it's working on, and the held branches are a group of their own.

**These are proved of every plan.**
- No branch is assigned a satellite at or below its skyline.
- No satellite is given more than its capacity. The capacity that's left is proved to be counted right, and each assignment is checked against it on every run.
- Each card names the smallest listed dish that meets the branch's rain margin on its satellite. Its numbers are those of that link and dish, with the rain loss rounded up and the spare signal down.
- Each branch gets exactly one card or one line in the list of those that need a second kind of link, and the reason on that line is true.
- No branch is left out while a satellite that it could use has room for it.
- A branch counts as working exactly as defined above, and is then on its own satellite whenever that has room for it.
- No branch of group 1 is left out. That's checked before printing, and the plan is made again if one is. That group 1 has the right working branches is only tested.
- An installed dish is kept exactly when it meets the margin on the assigned satellite.
- A marked branch's card never calls for a visit or a dish, and its row for `--as-installed` never changes. That doesn't promise a card to a held branch.

**These are proved if the program's quick estimates found the right size of dish for each link,** and that they do is only tested. With installed dishes, all but the first are checked at the end of every run, which panics if one fails.
- No branch gets a larger dish than it would need on another satellite that it could use and that has room, unless it's working and on its own satellite.
- No branch is left out if moving one other to a satellite with room would make room for it.
- No branch is left out while a satellite that it could use carries one of its own group that needs more bandwidth, or needs the same and is listed later.
- No installed branch is left out if removing the new branches from one satellite would make room for it.
- No branch of group 1 is repointed if one move, by a branch that needs a visit anyway, would let it go back.

**These are only tested.**
- The formulas agree with plain versions, and no estimate is further off than it allows for.
- Planning finishes without a panic, even from estimates that are wrong on purpose.
- The whole report matches a plain planner's on generated networks. That covers the order of the groups, which branch is moved, how ties are broken, and the lists of visits and dishes.
- A `can_visit` column with no marks changes nothing.
- Planning again from what `--as-installed` printed calls for no visit.
- Within the limit of eight, a held branch keeps its link and one of group 1 is left alone whenever others could step aside.
- Without installed dishes, no other plan connects more branches if they all need the same bandwidth. With mixed bandwidths, the best plan leads by less than one branch for each satellite, on generated networks of five satellites.
- Networks of 500,000 branches are planned in seconds, including some that are built to be slow.

## Exit codes and speed
The program exits with 0 when it has printed a plan, even one that leaves branches out. It exits with 1 for a mistake in a file, and with 2 for a wrong command line or a file that can't be read. If output was lost, it exits with 3, or with 141 if a pipe's reader went away.

On four cores, 500,000 new branches with 24 satellites take about 0.4 s and 75 MB, and `python3 bench/islands.py tmp/islands` writes that network. Planning around as many installed dishes takes 1 to 2 s and about 200 MB. Hundreds of satellites are slower if many branches are marked and capacity is cut: 300, with 20,000 branches, took 10 s.

## Finding your way in the code
SIMD loops first estimate every link, and the branches are seated by those estimates. The exact formulas then confirm each seat and give every number that's printed. They use the WGS 84 ellipsoid for angles and ITU-R P.618 for rain. Start with src/promises.stet, which says what's true of a plan, and src/allocate.stet, which makes one. NOTES.md has the rules in full.

| Job | Modules in src/ |
|-|-|
| Reading | input, bulk, rows, cells, names, sites, skylines |
| Exact links | link, pointing, rain, signal, skyline, survey |
| Estimates | ground, estimate, rough, offers, grades |
| Seating a group | plan, groups, connect, reshuffle, movers, tournament, settle, handout, waitlist |
| Changes across groups | rearrange, single_changes, held, homing, stuck, seating, queues |
| Finding moves | exits, ranking, needs, next_plan, aside, packing |
| Confirming and proving | cards, attempts, confirm, final_checks, lemmas |
| Printing | work, reasons, report, page |
