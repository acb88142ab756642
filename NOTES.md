# Notes

## Open questions
- **Who goes without when capacity runs out?** The spec gives no priorities. The program tries to connect as many branches as it can, so the ones that need the most bandwidth go without first.
- **What is a site's "rain margin"?** It's taken to be the spare signal, in dB, that must still be left in the heaviest rain that the site has to stay connected through.
- **Does the uplink matter?** Only the signal from the satellite to the branch is worked out. A dish that receives well enough is assumed to transmit well enough.
- **Are all satellites geostationary?** They're assumed to be, since a pointing card gives one fixed direction.

## Rules that must always hold
1. No branch is told to point at a satellite that's below its local skyline.
2. No satellite is given more bandwidth, in whole units, than its capacity.
3. Each connected branch gets the smallest listed dish that meets its rain margin on its satellite.
4. No branch is forgotten: each gets either one pointing card or one line in the list of those that need a second kind of link.
5. No branch is sent to a second kind of link, or given a larger dish, while a satellite that would do better has room for it.
6. The angles and the spare signal on a card are right, and rounding never makes a link look better than it is.
