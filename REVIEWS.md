# Reviews

## 2027-01-09, of 4f5addd
Two bugs were found. In both, a marked branch that's working loses its link when the rules say that it stays.

**What was tried.**
- 100,000 generated networks of 3 to 200 branches and 1 to 70 satellites, with installed and marked branches. A checker with its own formulas compared every card's numbers, the work, the orders and rules 1 to 8 and 10 to 12, and searched the small ones for a better way to keep a held branch or to spare group 1 a move. It found only bug 1, in 11 of them. Bug 2 was built by hand.
- Odd names, numbers and `can_visit` cells, odd line endings, and files that were empty, doubled, cut short, linked or replaced during a run. Also a full disk, and `--as-installed` sent into its own input.
- 500,000 branches on 6 and 24 satellites, and 50,000 on 100, with four mixes of bandwidth, capacity cuts and 40% marked. The slowest run took 3.5 s.

Both bugs use these files, with the capacities that each gives. Every site's row is `NAME,-18,178,10,95,4.9,99.9,2,BANDWIDTH,CAN_VISIT`, under the header of example/sites.csv with `can_visit` added. Every installed dish is Large, which meets the margin on all three satellites.

    name,diameter_m,efficiency,noise_k
    Large,1.8,0.65,105

    name,longitude,capacity,frequency_ghz,eirp_dbw,carrier_mhz,required_cn_db,air_loss_db,rain_k,rain_alpha
    Tern,172,CAPACITY,12.2,50,30,5,0.07,0.025,1.15
    Petrel,-150,CAPACITY,12.2,50,30,5,0.07,0.025,1.15
    Albatross,140,CAPACITY,12.2,50,30,5,0.07,0.025,1.15

### Bug 1: a marked branch loses its link, though the others could each go straight to a satellite with room
**Input.** The capacities are Tern 5, Petrel 3 and Albatross 2. skyline.csv has only its header.

| Site | Bandwidth | `can_visit` | Installed on |
|-|-|-|-|
| Apia | 2 | yes | Tern |
| Niue | 3 | yes | Tern |
| Suva | 5 | no | Tern |

**Right answer.** Apia is repointed to Albatross and Niue to Petrel, and Suva stays on Tern. README.md says of a held branch that "as many others are repointed for one as it needs, if each can go straight to a satellite with room", and NOTES.md says the same. The program prints just that plan if Albatross is listed before Petrel.

**What it did.** It left Petrel and Albatross empty, made no visit, and printed `Suva: no room for 5 units on Tern; it loses its link on Tern`.

Equal bandwidths can show it too: give Apia and Niue 1 unit each and Suva 2, make the capacities 2, 1 and 1, and add the skyline row `Niue,289,295,80`.

### Bug 2: a new branch is given the room that would have kept a marked one connected
**Input.** The capacities are Tern 6, Petrel 8 and Albatross 7. A satellite is hidden by the skyline row `NAME,338,344,80` for Tern, `NAME,61,67,80` for Petrel or `NAME,289,295,80` for Albatross.

| Site | Bandwidth | `can_visit` | Installed on | Hidden |
|-|-|-|-|-|
| Apia | 3 | yes | Tern | Albatross |
| Niue | 3 | yes | Tern | Albatross |
| Suva | 6 | no | Tern | Petrel, Albatross |
| Avarua | 7 | yes | Petrel | Tern |
| Lau | 2 | yes | | Tern, Albatross |
| Yap | 3 | yes | | Petrel, Albatross |

**Right answer.** Avarua goes to Albatross so that Lau can be installed on Petrel. Apia and Niue can then each go straight to Petrel, so Suva stays on Tern, and Yap goes without. README.md and NOTES.md serve held branches before groups 2 and 3. The program prints those five cards if Yap isn't listed, so opening one new branch is what cuts Suva off.

**What it did.** It repointed Avarua and Apia, installed Lau on Petrel and Yap on Tern, and printed `Suva: no room for 6 units on Tern; it loses its link on Tern`.

Tern can even end up with none but later groups. Install Lau on Tern and Yap on Petrel, where they're hidden, and add a new branch Aru that's like Yap. Apia and Niue are both repointed, Tern carries just Yap and Aru, and Suva still loses its link.

### For the owner to decide
These follow README.md and NOTES.md, but could hurt. Each was seen.
1. **A marked branch that loses its card is forgotten by `--as-installed`.** Suva (4 units, marked) and Apia (2) work on Tern, whose capacity is cut to 5. Save `--as-installed`, and raise the capacity to 50. Suva's dish is still on its roof and would work, but the plan says `it can't be visited to install a dish`. Should such a branch keep its row?
2. **A marked branch is cut off in favor of one that a boat can reach.** In that same cut, with no other satellite, Apia stays and Suva loses its link. The ticket says that a marked, installed branch is left as it is. This is an open question in NOTES.md.
3. **A marked branch that misses its margin by 0.01 dB loses its link and its capacity,** though it would work in all but the heaviest rain, and nobody can go there. This is the other open question.
4. **Marks can be lost without a warning.** A column that's headed `can visit` or `can-visit` is ignored like any unknown one, so installers are sent to every marked branch. A sites.csv that's cut short just before its last `no` reads as `yes`.
5. **Keeping a held branch can take many more visits than it needs.** Tern has capacity 40, and carries twenty branches of 1 unit, then two of 10, and a marked one of 20. Petrel has room for them all. The plan makes 11 visits, where repointing the two of 10 would do.
