# Notes

## Open questions
- **Who goes without when capacity runs out?** The spec gives no priorities. The program tries to connect as many branches as it can, so the ones that need the most bandwidth go without first.
- **What is a site's "rain margin"?** It's taken to be the spare signal, in dB, that must still be left in the heaviest rain that the site has to stay connected through.
- **Does the uplink matter?** Only the signal from the satellite to the branch is worked out. A dish that receives well enough is assumed to transmit well enough.
- **Are all satellites geostationary?** They're assumed to be, since a pointing card gives one fixed direction.
- **Is a proof that no dish is larger than it need be worth a slower run?** Rule 5's "larger dish" half and rule 7 rest on the estimates, which are only tested. Working out every link that has room exactly would close the first, and by a rough estimate would take two to three times as long when capacity is plentiful. Speed is taken to matter more.
- **Should two branches trade satellites when both would get a smaller dish?** They don't, since the spec only asks for the smallest dish on the assigned satellite. In eight benchmark networks of 5,000 branches, from 1 to 33 pairs could have. Trading would take another pass over the plan.
- **Are the last few branches worth a search for the best plan?** With mixed bandwidths that's a packing problem, so it isn't tried. On 600 made-up networks of 2,000 branches it would have connected at most 4 more.
- **May a stricter availability show less rain loss?** ITU-R P.618 is followed as it's written, and its curve turns down near 99.999% on low tropical paths. At 12.2 GHz, 13.5° up, in 145 mm/h, a card has about 1 dB less for 99.999% than for 99.998%, out of some 50 dB. The alternative is to take the worst loss up to the availability that's asked for.
- **Should a file whose last line has no line break be refused?** It's accepted, since editors write such files. So a skyline.csv that was cut short inside its last number reads as a lower skyline.

## Rules that must always hold
1. No branch is told to point at a satellite that's below its local skyline.
2. No satellite is given more bandwidth, in whole units, than its capacity.
3. Each connected branch gets the smallest listed dish that meets its rain margin on its satellite.
4. No branch is forgotten: each gets either one pointing card or one line in the list of those that need a second kind of link.
5. No branch is sent to a second kind of link, or given a larger dish, while a satellite that would do better has capacity left for it.
6. The angles and the spare signal on a card are right, and rounding never makes a link look better than it is.
7. No branch is sent to a second kind of link if moving one other would make room for it, or while a satellite that it could use carries a branch that needs more bandwidth, or needs the same and is listed later.

## Other rules
- Connecting one more branch comes before keeping another's dish small.
- A branch uses one satellite for all its bandwidth, and its bandwidth doesn't change the signal that it needs.
- A satellite's power is the same at every site that can see it. There are no beams.
- Among sites that need the same bandwidth, the one that's listed first chooses its satellite first.
- Of two dishes of the same size that both work, the one that's listed first is used. Between satellites that need the same size, the one with more spare signal is preferred.
- Angles are rounded to the nearest 0.01°, and the skyline is compared with those. A satellite that touches an obstacle's top or edge is hidden. No clearance is added, so a planner who wants some, or a lowest elevation, enters it as skyline.
- An obstacle whose two azimuths are the same blocks only that one direction.
- Rain loss is rounded up to 0.01 dB, spare signal down to 0.01 dB, and distance to the nearest kilometer. A margin that's met exactly is enough.
- Names in one file must differ by more than case. A skyline row for an unknown site, a missing skyline.csv and a number outside its physical range (src/scenario.stet) are each refused, and no plan is printed.
- A file that's a pipe, isn't UTF-8, or is a link that leads out of the folder counts as one that can't be read.
- Control characters in a name are printed as �.
