# Reviews

## 2027-01-09, of 4f5addd
Two bugs were found. In both, a marked branch that's working loses its link when the rules say that it stays.

**What was tried.**
- 100,000 generated networks of 3 to 200 branches and 1 to 70 satellites, with installed and marked branches. A checker with its own formulas compared every card's numbers, the work, the orders and rules 1 to 8 and 10 to 12, and searched the small ones for a better way to keep a held branch or to spare group 1 a move. It found only bug 1, in 11 of them. Bug 2 was built by hand.
- Odd names, numbers and `can_visit` cells, odd line endings, and files that were empty, doubled, cut short, linked or replaced during a run. Also a full disk, and `--as-installed` sent into its own input.
- 500,000 branches on 6 and 24 satellites, and 50,000 on 100, with four mixes of bandwidth, capacity cuts and 40% marked. The slowest run took 3.5 s.

Both bugs use these files, with the capacities that each gives. Every site's row is `NAME,-18,178,10,95,4.9,99.9,2,BANDWIDTH,CAN_VISIT`, under the header of example/sites.csv with `can_visit` added. Every installed dish is Large, which meets the margin on all three satellites.

    name,diameter_m,efficiency,noise_k
    Large,1.8,0.65,105

    name,longitude,capacity,frequency_ghz,eirp_dbw,carrier_mhz,required_cn_db,air_loss_db,rain_k,rain_alpha
    Tern,172,CAPACITY,12.2,50,30,5,0.07,0.025,1.15
    Petrel,-150,CAPACITY,12.2,50,30,5,0.07,0.025,1.15
    Albatross,140,CAPACITY,12.2,50,30,5,0.07,0.025,1.15

### Bug 1: a marked branch loses its link, though the others could each go straight to a satellite with room
**Input.** The capacities are Tern 5, Petrel 3 and Albatross 2. skyline.csv has only its header.

| Site | Bandwidth | `can_visit` | Installed on |
|-|-|-|-|
| Apia | 2 | yes | Tern |
| Niue | 3 | yes | Tern |
| Suva | 5 | no | Tern |

**Right answer.** Apia is repointed to Albatross and Niue to Petrel, and Suva stays on Tern. README.md says of a held branch that "as many others are repointed for one as it needs, if each can go straight to a satellite with room", and NOTES.md says the same. The program prints just that plan if Albatross is listed before Petrel.

**What it did.** It left Petrel and Albatross empty, made no visit, and printed `Suva: no room for 5 units on Tern; it loses its link on Tern`.

Equal bandwidths can show it too: give Apia and Niue 1 unit each and Suva 2, make the capacities 2, 1 and 1, and add the skyline row `Niue,289,295,80`.

### Bug 2: a new branch is given the room that would have kept a marked one connected
**Input.** The capacities are Tern 6, Petrel 8 and Albatross 7. A satellite is hidden by the skyline row `NAME,338,344,80` for Tern, `NAME,61,67,80` for Petrel or `NAME,289,295,80` for Albatross.

| Site | Bandwidth | `can_visit` | Installed on | Hidden |
|-|-|-|-|-|
| Apia | 3 | yes | Tern | Albatross |
| Niue | 3 | yes | Tern | Albatross |
| Suva | 6 | no | Tern | Petrel, Albatross |
| Avarua | 7 | yes | Petrel | Tern |
| Lau | 2 | yes | | Tern, Albatross |
| Yap | 3 | yes | | Petrel, Albatross |

**Right answer.** Avarua goes to Albatross so that Lau can be installed on Petrel. Apia and Niue can then each go straight to Petrel, so Suva stays on Tern, and Yap goes without. README.md and NOTES.md serve held branches before groups 2 and 3. The program prints those five cards if Yap isn't listed, so opening one new branch is what cuts Suva off.

**What it did.** It repointed Avarua and Apia, installed Lau on Petrel and Yap on Tern, and printed `Suva: no room for 6 units on Tern; it loses its link on Tern`.

Tern can even end up with none but later groups. Install Lau on Tern and Yap on Petrel, where they're hidden, and add a new branch Aru that's like Yap. Apia and Niue are both repointed, Tern carries just Yap and Aru, and Suva still loses its link.

### For the owner to decide
These follow README.md and NOTES.md, but could hurt. Each was seen.
1. **A marked branch that loses its card is forgotten by `--as-installed`.** Suva (4 units, marked) and Apia (2) work on Tern, whose capacity is cut to 5. Save `--as-installed`, and raise the capacity to 50. Suva's dish is still on its roof and would work, but the plan says `it can't be visited to install a dish`. Should such a branch keep its row?
2. **A marked branch is cut off in favor of one that a boat can reach.** In that same cut, with no other satellite, Apia stays and Suva loses its link. The ticket says that a marked, installed branch is left as it is. This is an open question in NOTES.md.
3. **A marked branch that misses its margin by 0.01 dB loses its link and its capacity,** though it would work in all but the heaviest rain, and nobody can go there. This is the other open question.
4. **Marks can be lost without a warning.** A column that's headed `can visit` or `can-visit` is ignored like any unknown one, so installers are sent to every marked branch. A sites.csv that's cut short just before its last `no` reads as `yes`.
5. **Keeping a held branch can take many more visits than it needs.** Tern has capacity 40, and carries twenty branches of 1 unit, then two of 10, and a marked one of 20. Petrel has room for them all. The plan makes 11 visits, where repointing the two of 10 would do.

## 2027-01-09, a second review, of 4c75146
The code is as it was above, so bugs 1 and 2 stand. Two more were found, and neither needs a marked branch.

**What was tried.**
- 356,000 small networks in which most branches see few satellites. Each was searched for a way to let group 1 go back, and compared with its plan when group 1 can't move and when the new branches aren't listed. Five showed bug 3.
- 29,000 networks at the edges of the ranges: up to 300 satellites and 300 dishes, capacities up to 2^63 - 1, sites at the poles, the zenith and the horizon, and skylines and margins within a hundredth of the link. A checker with its own formulas agreed with a million cards. The quick and plain readers gave the same reports, and planning again called for no visit.
- For time, 940 networks of 60,000 branches, each planned new and then after changes such as a lost satellite, a weaker signal, grown bandwidths or whole regions marked. Eight of the slowest, grown to 500,000, took up to 5.2 s. Also 57,000 networks of up to 12,000 branches of a few identical kinds. None showed bug 4, which was built by hand.
- Odd folder names and command lines, one core, and CSV as spreadsheets write it. Nothing was wrong.

Both bugs use the dish, satellites, site rows and skyline rows of the review above, with every `can_visit` as `yes`. Bug 4 adds a fourth satellite like those, Noddy at longitude -170, which `NAME,30,37,80` hides.

### Bug 3: a working branch is repointed, though two new ones could have been installed on the other satellite
**Input.** Only Tern, with capacity 17, and Petrel, with 6, are listed.

| Site | Bandwidth | Installed on | Hidden |
|-|-|-|-|
| Suva | 6 | Tern | |
| Lau | 4 | | |
| Apia | 3 | | |
| Niue | 3 | | |
| Yap | 6 | | Petrel |

**Right answer.** Apia and Niue are installed on Petrel, and Lau and Yap on Tern, and Suva is left alone: four visits. Rule 9 repoints group 1 only for a branch that would otherwise be left out. README.md allows that visits aren't always the fewest, but it and NOTES.md both promise this case: such a branch "goes back if the branches that need a visit anyway can each step aside to a satellite with room". The program prints that plan if Lau is listed after Niue.

**What it did.** It installed all four on Tern, and made a fifth visit: `Suva: repoint from Tern, keep Large (7.97 dB spare)`.

### Bug 4: a satellite that's nearly full can make a one-second plan take minutes
**Input.** The capacities are Tern 600,000, Petrel 2, Albatross 200,000 and Noddy 100,000. The 500,000 branches are listed in this order.

| Kind | How many | Bandwidth | Installed on | Hidden |
|-|-|-|-|-|
| A | 250,000 | 2 | Tern | Albatross, Noddy |
| B | 100,000 | 1 | Petrel | Petrel, Noddy |
| C | 50,000 | 2 | Noddy | Tern, Petrel |
| D | 50,000 | 2 | Petrel | Tern, Petrel, Albatross |
| E | 50,000 | 2 | | Petrel, Albatross, Noddy |

**Right answer.** A plan in a few seconds. With Petrel's capacity at 100,000, the program prints the same cards in 1.0 s, and Petrel carries nothing in either plan.

**What it did.** It took 168 s on four cores. In a smaller network like it, 60,000 branches took 6 s and 120,000 took 25 s.

README.md gives 1 to 2 s, or up to 5 s, for 500,000 installed and 5,000 new. With 390,000 of A, 10,000 of B, C and D as above, 5,000 of E, and capacities of 790,000, 2, 110,000 and 100,000, that size took 19 s.

### For the owner to decide
These follow the rules in README.md and NOTES.md, but could hurt. Each was seen.
1. **A branch that a boat can reach loses its link beside an empty satellite.** Apia and Niue (1 unit each) and Suva (2) work on Tern, which is cut to 2. Petrel has 100 units free, but is hidden from Suva. Suva is cut off, since saving it takes two moves. Mark Suva `no`, and the other two are repointed and all three stay connected. Should several moves be made for any installed branch?
2. **The limit of one move can leave out thousands, where README.md speaks of "a few more sites".** Take 490,000 of kind A, 10,000 of B and 5,000 of E, with Tern at 990,000, Albatross at 10,000 and the others at 0. All 5,000 new branches are left out and Albatross stays empty, though B is being repointed anyway and could go there. Give Petrel 2 units, which end up unused, and all are connected.
3. **A misnamed installed.csv is ignored without a warning.** With `Installed.csv`, on a system where case matters, every branch is planned as new. The only sign is that the report has no `Work` lines, VISITS or DISHES TO ORDER.
