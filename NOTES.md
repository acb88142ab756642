# Notes

README.md says what *working*, *marked* and *held* branches are, and who is in groups 1 to 3.

## Rules that must always hold
1. No branch is told to point at a satellite that's below its local skyline, even if it points there now.
2. No satellite is given more bandwidth, in whole units, than its capacity, even if it carries more now.
3. Each connected branch's card names the smallest listed dish that meets its rain margin on its satellite. An installed dish is kept exactly when it meets that margin.
4. No branch is forgotten: each gets either one pointing card or one line in the list of those that need a second kind of link.
5. The angles and the spare signal on a card are right, and rounding never makes a link look better than it is.
6. No branch is sent to a second kind of link, or given a larger dish, while a satellite that would do better has capacity left for it. But a working branch is on its own satellite whenever that has room for it, whatever the dish.
7. No branch is sent to a second kind of link if, on a satellite that it could use:
   - moving one other branch would make room for it,
   - a branch of its own group needs more bandwidth, or needs the same and is listed later, or
   - it's installed, and removing new branches would make room for it.
8. A branch of group 1 never loses its link, and is repointed only to connect a branch that would otherwise be left out. Within the limit, it isn't repointed if those on its satellite that need a visit anyway could step aside for it, even into the seat that it would leave.
9. Within the limit, a held branch keeps its link if it would fit once groups 2 and 3 gave up their seats on its satellite, and others there went straight to satellites with room.
10. A marked branch never appears under VISITS, and no dish is ordered for it. `--as-installed` never drops or changes its dish, whether or not it has a card.
11. Planning again from what `--as-installed` printed, with nothing else changed, calls for no visit. This comes before bringing a branch home under rule 8. So a branch of group 1 stays repointed if it could only go back by giving its seat to another of group 1, on a satellite where a held branch is left out that needs less than that other, or as much and is listed earlier. The next plan would put the held one in group 1, and cut off or repoint the other.

In rules 6 and 7, the only satellite that a marked branch could use is its own, and only if it's working.

The *limit* is that at most eight of the satellite's branches each have another satellite with room. Only those that may be asked to move count, and in rule 8 so does the room in the seat that would be left.

## Other rules
- Within a group, the branches that need the most bandwidth go without first, and so do the new ones that are removed for an installed branch.
- Among a group's branches that need the same bandwidth, the one that's listed first chooses its satellite first.
- When moves tie on visits and dishes to order, the smallest dish for the branch that's connected decides, then how little the mover's dish grows, then the listed order. While group 2 or 3 is being planned on its own, the mover is the one whose dish would grow least, whatever it has installed.
- Room that a move leaves over is tried for the held branches before groups 2 and 3 get it, unless as much has been tried in vain already. A branch that gives up its seat for a held one then gets its own chance elsewhere.
- When several have to step aside, they're chosen one at a time like any mover, starting with any that's enough alone. If that falls short, and it's within the limit, the way that's taken has the fewest extra visits, then dishes to order, then moves, and then the least growth of dishes. Beyond the limit, a held branch gets one more try, in the order that the next plan would choose them, so that rule 11 holds.
- An installed branch that isn't working has no claim to its old satellite, so it may be repointed for a smaller dish. Any branch that needs a visit goes where rule 6 says, even if its old dish would only have done elsewhere.
- Connecting one more branch comes before keeping another's dish small.
- A branch uses one satellite for all its bandwidth, and its bandwidth doesn't change the signal that it needs.
- Only the signal from the satellite to the branch is worked out. A dish that receives well enough is taken to transmit well enough.
- A satellite's power is the same at every site that can see it. There are no beams.
- Of two dishes of the same size that both work, the one that's listed first is used. Between satellites that need the same size, the one with more spare signal is preferred.
- Angles are rounded to the nearest 0.01°, and the skyline is compared with those. A satellite that touches an obstacle's top or edge is hidden. No clearance is added, so a planner who wants some, or a lowest elevation, enters it as skyline.
- An obstacle whose two azimuths are the same blocks only that one direction.
- ITU-R P.618 is followed as it's written, though on low tropical paths it gives a little less rain loss for 99.999% than for 99.998%.
- Rain loss is rounded up to 0.01 dB, spare signal down to 0.01 dB, and distance to the nearest kilometer. A margin that's met exactly is enough.
- Names in one file must differ by more than case. A skyline row for an unknown site, a missing skyline.csv and a number outside its physical range (src/scenario.stet) are each refused, and no plan is printed.
- A file that's a pipe, isn't UTF-8, or is a link that leads out of the folder counts as one that can't be read. So does an installed.csv that's a link to nothing.
- An installed.csv with only a header means that every branch is new. One with no header is a mistake.
- Control characters in a name are printed as � in the report, and as they are by `--as-installed`.
