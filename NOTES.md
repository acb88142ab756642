# Notes

## Open questions
- **When rules 11 and 16 clash, which gives way?** Rule 16 does. A branch of group 1 doesn't go back if the only way is for another of group 1 to take its seat, on a satellite where a held branch is left out that needs less than that other, or as much and is listed earlier. The next plan would put the held one in group 1, and cut off or repoint the other. It costs one visit, and has only been seen in networks that were built to show it.

## Rules that must always hold
1. No branch is told to point at a satellite that's below its local skyline, even if it points there now.
2. No satellite is given more bandwidth, in whole units, than its capacity, even if it carries more now.
3. Each connected branch's card names the smallest listed dish that meets its rain margin on its satellite.
4. No branch is forgotten: each gets either one pointing card or one line in the list of those that need a second kind of link.
5. No branch is sent to a second kind of link, or given a larger dish, while a satellite that would do better has capacity left for it. But a working branch is on its own satellite whenever that has room for it, whatever the dish.
6. The angles and the spare signal on a card are right, and rounding never makes a link look better than it is.
7. No branch is sent to a second kind of link if moving one other would make room for it, or while a satellite that it could use carries a branch of its own group that needs more bandwidth, or needs the same and is listed later.
8. No installed branch is left out if removing new branches from one satellite would make room for it.
9. A branch in group 1 never loses its link, and is repointed only to connect a branch that would otherwise be left out.
10. No dish is kept unless it meets its branch's rain margin on the assigned satellite, and one that does is always kept.
11. Planning again from what `--as-installed` printed, with nothing else changed, calls for no visit.
12. A marked branch never appears under VISITS, and no dish is ordered for it.
13. Where no branch is marked, the plan is the same as without the `can_visit` column.
14. `--as-installed` never drops or changes a marked branch's dish, whether or not it has a card.
15. Within the limit, a held branch keeps its link if it would fit once groups 2 and 3 gave up their seats on its satellite, and others there went straight to satellites with room.
16. Within the limit, a branch of group 1 isn't repointed if those on its satellite that need a visit anyway could step aside for it, even into the seat that it would leave, unless that would break rule 11 as above.

A branch is *working* if its installed satellite is above its skyline and its installed dish meets its rain margin there. Group 1 is the working branches that their own satellites have capacity for, taken from the least bandwidth up and then in listed order. Any other working branch that's marked is *held*, and those are a group of their own, which is served next. Group 2 is all other installed branches, and group 3 is the new ones.

A branch is *marked* if its `can_visit` is `no`. In rules 5, 7 and 8, the only satellite that it could use is its own, and only if it's working. So it's never moved, and a new one gets no card.

The *limit* is that at most eight of the satellite's branches each have another satellite with room. Only those that may be asked to move count, and in rule 16 so does the room in the seat that would be left.

## Other rules
- The groups are served in turn, each in the capacity that's left. Within one, the branches that need the most bandwidth go without first, and so do the new ones that are removed for an installed branch.
- Only a single move disturbs an earlier group, though several may be made for a held branch. A move is made by a branch that needs a visit anyway if there is one, and then by one whose installed dish will still do. After that, the smallest dish for the branch that's connected decides, then how little the mover's dish grows, then the listed order. While group 2 or 3 is being planned on its own, the mover is the one whose dish would grow least, whatever it has installed.
- A branch of group 1 may move for one that could have been connected by moving several others. It goes back if rule 16 says so. Chains of moves aren't tried.
- Room that a move leaves over is tried for the held branches before groups 2 and 3 get it, unless as much has been tried in vain already. Those groups give up seats only on the held branch's own satellite, and then get their own chance elsewhere.
- When several have to step aside, they're chosen one at a time as above, starting with any that's enough alone. If that falls short, and it's within the limit, the way that's taken has the fewest extra visits, then dishes to order, then moves, and then the least growth of dishes. Beyond the limit, a held branch gets one more try, in the order that the next plan would choose them, so that rule 11 holds.
- An installed branch that isn't working has no claim to its old satellite, so it may be repointed for a smaller dish. Any branch that needs a visit goes where rule 5 says, even if its old dish would only have done elsewhere.
- Connecting one more branch comes before keeping another's dish small.
- A branch uses one satellite for all its bandwidth, and its bandwidth doesn't change the signal that it needs.
- Only the signal from the satellite to the branch is worked out. A dish that receives well enough is taken to transmit well enough.
- A satellite's power is the same at every site that can see it. There are no beams.
- Among a group's sites that need the same bandwidth, the one that's listed first chooses its satellite first.
- Of two dishes of the same size that both work, the one that's listed first is used. Between satellites that need the same size, the one with more spare signal is preferred.
- Angles are rounded to the nearest 0.01°, and the skyline is compared with those. A satellite that touches an obstacle's top or edge is hidden. No clearance is added, so a planner who wants some, or a lowest elevation, enters it as skyline.
- An obstacle whose two azimuths are the same blocks only that one direction.
- ITU-R P.618 is followed as it's written, though on low tropical paths it gives a little less rain loss for 99.999% than for 99.998%.
- Rain loss is rounded up to 0.01 dB, spare signal down to 0.01 dB, and distance to the nearest kilometer. A margin that's met exactly is enough.
- Names in one file must differ by more than case. A skyline row for an unknown site, a missing skyline.csv and a number outside its physical range (src/scenario.stet) are each refused, and no plan is printed.
- A file that's a pipe, isn't UTF-8, or is a link that leads out of the folder counts as one that can't be read. So does an installed.csv that's a link to nothing.
- An installed.csv with only a header means that every branch is new. One with no header is a mistake.
- Control characters in a name are printed as � in the report, and as they are by `--as-installed`.
