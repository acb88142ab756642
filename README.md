# Dishes for Island Branches

`dishplan` works out the pointing angles and rain margins of thousands of remote branches, and gives each a satellite with room and the smallest dish that keeps it connected. It prints the installers' pointing cards, the branches that need a second kind of link and why, and how full each satellite is. If it's told which dishes are installed, it plans around them, and lists the visits to make and the dishes to order. It sends nobody to a branch that can't be visited.

    stet release -o out/dishplan
    out/dishplan example

The report for the folder example/ begins like this, and all of it is in test/example.out.

    POINTING CARDS: 7

    Suva
      Satellite  Tern at 172° E
      Dish       Large, 1.80 m
      Azimuth    340.05° clockwise from true north
      Elevation  67.48°, over a skyline of 14.00°
      Distance   36200 km
      Bandwidth  12 units
      Rain loss  up to 5.48 dB for 99.9% of the year
      Spare      5.47 dB in that rain, and 2.00 dB is required

It exits with 0 when it has printed a plan, even one that leaves branches out, with 1 for a mistake in a file, with 2 for a wrong command line or a file that can't be read, and with 3 if output was lost, or 141 if a pipe's reader went away. On four cores, with 24 satellites and 8 dishes, 5,000 branches take about 0.01 s, and 500,000 take about 0.4 s and 75 MB. Each branch that's left out takes longer, so leaving out a third of them takes about 70% more time. `python3 bench/islands.py FOLDER` writes that larger network. With 500,000 installed and 5,000 new, a run takes 1 to 2 s and about 200 MB, even if lost capacity forces over 100,000 visits or a satellite is nearly full. Hundreds of satellites with many marked branches are slower: 300, with 20,000 branches and cuts in capacity, took 10 s.

## The input
The folder has four CSV files in UTF-8, and may have installed.csv as a fifth. Each has a header row. Every column below but `can_visit` is required, in any order, and other columns are ignored, though no two may have the same name. North and east are positive. Skyline angles, `margin_db` and `diameter_m` take at most two decimal places.

**A file that's cut short may go unnoticed.** Rows that are missing from its end aren't missed, and a last number that has lost digits is read as it stands. A skyline would then look lower than it is, and installed branches would be planned as new. Check that a file was copied or saved whole.

| sites.csv | |
|-|-|
| `name` | |
| `latitude`, `longitude`, `altitude_m` | Where the branch is, in degrees and in meters above sea level |
| `rain_mm_h` | The rainfall that's exceeded for 0.01% of the year |
| `rain_height_km` | How high the rain reaches above sea level, which is about 5 in the tropics |
| `availability_percent` | How much of the year the link has to work, from 95 to 99.999 |
| `margin_db` | The rain margin: the signal that must be left to spare in the heaviest rain of that time |
| `bandwidth` | In whole units |
| `can_visit` | `yes` or `no`, in any case. An empty cell, or no such column, means `yes`, and anything else is a mistake |

| skyline.csv | A site may have any number of rows, and with none its skyline is the horizon |
|-|-|
| `site` | A name from sites.csv |
| `from_azimuth`, `to_azimuth` | The blocked directions, clockwise from true north. 350 to 10 runs through north, and 0 to 360 is all around |
| `elevation` | How high the sky is blocked there |

| satellites.csv | |
|-|-|
| `name`, `longitude` | A geostationary satellite |
| `capacity` | In the same units as `bandwidth` |
| `frequency_ghz`, `eirp_dbw`, `carrier_mhz` | The frequency, power and width of its carrier |
| `required_cn_db` | The carrier-to-noise ratio that a modem needs |
| `air_loss_db` | The loss through clear air, straight up |
| `rain_k`, `rain_alpha` | Rain of R mm/h costs k × R^alpha dB for each kilometer, as in ITU-R P.838 |

| dishes.csv | |
|-|-|
| `name`, `diameter_m` | |
| `efficiency` | As a fraction, such as 0.65 |
| `noise_k` | The noise temperature of the dish and its receiver, without the sky |

| installed.csv | At most one row for a site, and one with none is a new branch |
|-|-|
| `site`, `satellite`, `dish` | Names from the other files, in any case |

## Planning around installed dishes
A branch is *working* if its installed satellite is above its skyline and its installed dish meets its rain margin there. Three groups are served in turn:
1. Working branches keep their satellites while capacity lasts, from the least bandwidth up, and then in listed order.
2. All other installed branches.
3. New branches.

Only a single move, which connects a branch that would be left out, disturbs an earlier group, except for a marked branch as below. A branch that needs a visit anyway is moved first, and then one whose installed dish will still do. A branch of group 1 isn't repointed if those on its satellite that need a visit anyway can step aside for it, even into the seat that it would leave.

**The limit on stepping aside.** Sharing out room is a packing puzzle. Where at most eight of a satellite's branches each have another satellite with room, a way for them to step aside is always found if there is one. With more, they're taken one at a time, the least trouble first, and that can miss a way. Each goes straight to a satellite with room: chains of moves aren't tried.

A card still names the smallest dish that meets the margin, and ends with a `Work` line that names the old equipment. An installed dish is kept whenever it meets the margin.

      Work       install
      Work       none, keep Storm (8.07 dB spare)
      Work       repoint from Tern, keep Large (3.74 dB spare)
      Work       replace Compact
      Work       repoint from Tern, replace Standard

The line of an installed branch that's left out says where it loses its link. After the capacity table, VISITS lists the work, and DISHES TO ORDER counts the dishes for installs and replacements. test/cases/ has whole examples.

`--as-installed` prints installed.csv as it will be after the work, in place of the report, even if there's none yet. Once the work is done, save it under another name and then rename it:

    out/dishplan bank --as-installed > bank/next.csv && mv bank/next.csv bank/installed.csv

Don't send it straight to bank/installed.csv, since the shell would empty that file before it's read.

## Branches that can't be visited
A branch whose `can_visit` is `no` is *marked*. It never appears under VISITS, and no dish is ordered for it.
- One that's working is left as it is, and is never moved to make room. Another is moved instead, or else the branch that wanted the room is left out.
- One that's new, as all are without installed.csv, gets no card and takes no capacity.
- One that's installed but isn't working gets no card either, since a card never names a hidden satellite or keeps a dish that misses its margin. It has its usual line if no visit could have helped.
- If a satellite can't carry all its working branches, a mark doesn't change who's in group 1. A marked one that doesn't fit is *held*. Those are served before group 2, and as many others are repointed for one as it needs, if each can go straight to a satellite with room. If that isn't enough, groups 2 and 3 give up their seats on its satellite too. The limit above applies. Otherwise it loses its link, since capacity is never exceeded and group 1 is never cut off.

The lines for the last three read like these. A marked branch that has a row keeps it in `--as-installed`, card or no card, so one that's working is connected again when its satellite has room. An unmarked one with no card has no row.

    Suva: it can't be visited to install a dish
    Apia: it can't be visited to repoint or replace its dish; it loses its link on Tern
    Niue: no room for 4 units on Tern; it loses its link on Tern

## How it plans
Each site, starting with those that need the least bandwidth, takes the satellite with room that needs the smallest dish. If none has room, earlier sites are moved to their other satellites to make some. Last, each site that's still left out gets another look, in case one more move would connect it, or a later site has a seat that it could use.

With installed dishes, groups 2 and 3 are each planned that way in the capacity that's left, and then the changes that cross between groups are made. Any branch that isn't marked may move to connect one that's left out, new branches give up their seats to an installed one, a held branch has first call on any room that turns up, and a branch of group 1 goes back to its own satellite if those that need a visit anyway can step aside.

A link's angles and distance are found on the WGS 84 ellipsoid, its rain loss by the method of ITU-R P.618, and its spare signal with each dish counts the noise that rain adds. SIMD loops first estimate every link in single precision, with an allowance for their error, and wherever that could change a choice, the link is worked out exactly. Before anything is printed, the exact formulas confirm each site's satellite and pick its dish, and a site that the estimates misjudged would be corrected and planned again. Every number on a card, and every reason for a second kind of link, comes from those formulas.

| Part | In src/ | |
|-|-|-|
| Reading | bulk, rows, cells, names, sites, skylines | Every core reads pieces of the two large files. If anything is wrong or in doubt, input.stet reads them again plainly, as it always does installed.csv |
| Exact links | link, pointing, rain, signal, skyline, survey | Worked out when they're needed, and not kept |
| Estimates | ground, estimate, rough, offers, grades | Only the size of dish that each link needs is kept, in four bits where that's enough |
| Planning | allocate, plan, reshuffle, movers, tournament, handout, waitlist | One core seats the sites in order, while the others estimate ahead of it |
| Installed dishes | groups, rearrange, queues, exits, aside, packing, strays, work | The exact links say who's working and which dishes are kept. Trees of the possible moves find each one without a scan of all the sites, and a branch that's been tried in vain waits until there's nothing else to do |
| Confirming | cards, attempts, confirm | Every core works out the cards, and tries the satellites that have room for a site that's left out |
| Printing | reasons, report, page | One core writes while the others fill pages |

## What's proved, and what's tested
The proofs are about the plan that's worked out, in runs that finish without a panic. Three things around it are only tested, and every rule below relies on them: reading the files, the exact formulas for a link's angles, distance, rain loss and spare signal, and the text that's printed.

Below, a site *could use* a satellite if that's above its skyline and some listed dish meets its margin there. A marked branch could use only the satellite that it's working on. The held branches are a group of their own.

These are proved of every plan, whatever the estimates say (src/plan.stet, src/confirm.stet, src/groups.stet and src/work.stet):
- No site is assigned a satellite at or below its skyline. The skyline in a direction is the highest obstacle there, counting its edges and those that run through north, or else the horizon.
- The bandwidths of a satellite's sites never add up to more than its capacity. The capacity that's left is proved to be counted right, and each assignment is checked against it, with a panic if the site doesn't fit.
- Each connected site's card names the smallest listed dish that meets its rain margin on its satellite.
- No site is left out while a satellite that it could use has enough capacity left for it.
- A card's angles, skyline, distance, rain loss and spare signal are those of that site's own link and dish. The rain loss is rounded up, the spare signal down, and the angles to the nearest hundredth.
- A branch counts as working exactly when its installed satellite is above its skyline and its installed dish meets its margin there. It's on that satellite whenever there's room for it.
- No branch of group 1 is left out. That's checked before printing, and the plan is made again if one is. Group 1 has only working branches, but that it has the right ones is only tested.
- An installed dish is kept exactly when it meets the margin on the assigned satellite, and the spare signal that's given for it is its own. Whichever dish will be on the roof meets the margin.
- If a marked branch has a card, it's for the satellite that it's working on, and calls for no visit and no dish. So a new one has no card and takes no capacity. That doesn't promise a card to a held one: see the end of this page.
- The row that's worked out for `--as-installed` has the same satellite and dish for a marked branch as installed.csv had, and there's none if it had none. Any other branch has a row exactly when it has a card.

These are proved **if the estimates found the right size of dish for each link,** and that they do is only tested (src/allocate.stet). With installed dishes, all but the first hold because they're checked at the end of every run, with a panic if one fails:
- No card names a larger dish than its site would need on another satellite that it could use and that has room for it, unless the site is working and on its own satellite.
- No site is left out if moving one other site to a satellite with room would make room for it.
- No site is left out while a satellite that it could use carries one of its own group that needs more bandwidth, or needs the same and is listed later.
- No installed branch is left out if removing the new branches from one satellite would make room for it.
- No branch of group 1 is repointed if one move to a satellite with room, by a branch that needs a visit anyway, would let it go back.

These are proved too:
- The reason for a second kind of link is true. It's one of these: the branch is marked and is new or isn't working; no satellite is visible; no dish is listed; the named dish and satellite come nearest and fall short; or the named satellites are all that the site could use, and none has room.
- Each branch gets exactly one card or one line in the list of those that need a second kind of link. Which heading it comes under is only tested.
- Once a site has been read, storing it changes nothing of its name, place, margin, bandwidth, mark or obstacles, in whatever order the skyline's rows come.

These are only tested:
- The exact formulas, against plain versions on generated inputs, and a few fixed cases. That the spare signal is a number in range, and that a card's numbers fit its fields, is checked on every run.
- That no estimate is further off than it allows for, on realistic and extreme inputs, and that the estimated size of dish is right for every link, in the networks that the tests in src/ plan.
- That planning finishes without a panic, even from estimates that are wrong on purpose.
- That planning again from what `--as-installed` printed calls for no visit, on small generated networks and on two of about 500,000 branches.
- The text of the `Work` lines and `--as-installed`, and that VISITS and DISHES TO ORDER list just the cards' work.
- That the groups are served in turn, that group 1 is moved only to connect a branch, and which branch is moved. Reports with installed dishes are compared with a plain planner's, on generated networks of up to 1,500 sites.
- That within the limit, a held branch keeps its link and one of group 1 is left alone whenever others could step aside. Plans for small generated networks are checked by trying every way.
- That the time grows about in step with the branches when a little room is used over and over, on fifteen networks of up to 500,000 that are built to need that.
- That a `can_visit` column with no marks changes nothing. Reports with marked branches are compared with the plain planner's too, and a script checks a plan with 250,000 of them.
- Reading the files, including which site each skyline row and installed dish belongs to. The quick reader, which most runs use, is compared with the plain one.
- The whole report, with its table of capacity and the way that ties are broken, against that of a plain planner (src/model.tests) on generated networks of up to 8,400 sites. One script checks the printed plan for 50,000 sites against the skylines, margins and capacities. Another checks that the report for 500,000 hasn't changed.
- Without installed dishes, that when all sites need the same bandwidth, no other plan connects more of them. With mixed bandwidths, that the best plan's lead is less than one site for each satellite, on generated networks of five satellites.

So the plan isn't always the best one. With mixed bandwidths, another may connect a few more sites by moving several at once. Two sites might also get smaller dishes by trading satellites, which isn't tried. Nor are the visits always the fewest: moving several other branches at once could sometimes spare a working one its repointing.

**Check any held branch that loses its link.** A chain of moves could sometimes have kept it, and so could a way of stepping aside that's beyond the limit. A later group may also hold room on another satellite that would have helped, since it only gives up seats on the held branch's own.

In one rare case, a branch of group 1 stays repointed though it could trade seats, because the next plan would cut off the one that it traded with. That is rule 11 in NOTES.md.
