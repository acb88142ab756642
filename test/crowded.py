#!/usr/bin/env python3
"""Times the built program on networks where a little room is used over and over, so that there are
as many rounds of changes as branches. Each is also run beside branches that nothing can help, which
mustn't be tried in every round. The files go in the current folder.
"""
import collections
import itertools

import bank

# A run takes about a second. A look at every branch in each round would take minutes.
MOST_SECONDS = 10

# Each satellite's longitude, and the azimuths of a mast that hides it.
SATELLITES = {
    "Tern": (172, 338, 344), "Petrel": (-150, 61, 67),
    "Albatross": (140, 289, 295), "Noddy": (-170, 30, 37),
}

# A kind of branch is their bandwidths, the satellites that they can see, the one that they're
# installed on, and whether they can be visited. The two numbers are what the plan should have, and
# the weak satellites need a larger dish.
Network = collections.namedtuple("Network", "capacities kinds left_out visits weak", defaults=[""])


def one_spare_seat(n):
    """A working branch goes to Petrel for each new one, and comes back as two others leave Tern."""
    return Network([12 * n, 2, 4 * n, 2 * n], [
        ([2] * 5 * n, "Tern Petrel", "Tern", "yes"),
        ([1] * 2 * n, "Tern Albatross", "Petrel", "yes"),
        ([2] * n, "Albatross Noddy", "Noddy", "yes"),
        ([2] * n, "Noddy", "Petrel", "yes"),
        ([2] * n, "Tern", None, "yes"),
    ], left_out=0, visits=5 * n)


def taking_turns(n, step=0):
    """Two crowds are repointed. Each branch that goes back leaves room for one of the other's to."""
    halves = [1 + step * i for i in range(n)]
    wholes, pairs = [2 * half for half in halves], sorted(halves * 2)
    total = sum(wholes)
    return Network([2 * total, total + wholes[-1], total, 2 * total], [
        (wholes, "Tern Petrel", "Tern", "yes"),
        (wholes, "Noddy Albatross", "Noddy", "yes"),
        (pairs, "Tern Albatross", "Noddy", "yes"),
        (pairs, "Noddy Petrel", "Tern", "yes"),
        (wholes, "Tern", None, "yes"),
        (wholes, "Noddy", None, "yes"),
    ], left_out=0, visits=6 * n)


def by_smaller_dishes(n):
    """The same, but some step aside to Petrel, and only leave it when they can get a smaller dish."""
    network = taking_turns(n)
    network.kinds[2] = ([1] * 2 * n, "Tern Petrel Albatross", "Noddy", "yes")
    return network._replace(weak="Petrel Noddy")


def repointed_for_good(sizes, small_count):
    """Working branches make way for new ones, and the small ones that could leave aren't enough."""
    return Network([sum(sizes) + small_count, sum(sizes), small_count, 0], [
        (sizes, "Tern Petrel", "Tern", "yes"),
        ([1] * small_count, "Tern Albatross", "Petrel", "yes"),
        (sizes, "Tern", None, "yes"),
    ], left_out=0, visits=2 * len(sizes) + small_count)


def held_in_vain(n):
    """Each marked branch needs all the others to leave, and there's room for all but one."""
    return Network([n, n - 1, 0, 0], [
        ([1] * n, "Tern Petrel", "Tern", "yes"),
        ([n] * n, "Tern", "Tern", "no"),
    ], left_out=n, visits=0)


def write(networks):
    """A second network is on the far side of the world, out of sight of the first."""
    sites, skyline, satellites, installed = [], [], [], []
    for side, network in enumerate(networks):
        for (name, (longitude, _, _)), capacity in zip(SATELLITES.items(), network.capacities):
            satellites.append(dict(
                name=f"{name}{side}", longitude=(longitude + 180 - 180 * side) % 360 - 180,
                capacity=capacity, frequency_ghz=12.2, eirp_dbw=46 if name in network.weak else 50,
                carrier_mhz=30, required_cn_db=5, air_loss_db=0.07, rain_k=0.025, rain_alpha=1.15,
            ))

        place = dict(
            latitude="-18", longitude=str(178 - 180 * side), altitude_m="10", rain_mm_h="95",
            rain_height_km="4.9", availability_percent="99.9", margin_db="2",
        )
        for bandwidths, sees, own, can_visit in network.kinds:
            masts = [mast for name, (_, *mast) in SATELLITES.items() if name not in sees]
            for bandwidth in bandwidths:
                site = str(len(sites) + 1)
                sites.append(dict(name=site, **place, bandwidth=bandwidth, can_visit=can_visit))
                for start, end in masts:
                    skyline.append(dict(site=site, from_azimuth=start, to_azimuth=end, elevation=80))
                if own:
                    installed.append(dict(site=site, satellite=f"{own}{side}", dish="Large"))

    bank.save("sites", sites)
    bank.save("skyline", skyline)
    bank.save("satellites", satellites)
    bank.save("installed", installed)
    bank.save("dishes", [
        dict(name="Large", diameter_m=1.8, efficiency=0.65, noise_k=105),
        dict(name="Small", diameter_m=1, efficiency=0.65, noise_k=105),
    ])


def check(label, *networks):
    write(networks)
    print(label, end=": ")
    report = bank.run(most_seconds=MOST_SECONDS)
    assert f"KIND OF LINK: {sum(each.left_out for each in networks)}\n" in report
    assert f"\nVISITS: {sum(each.visits for each in networks)}\n" in report


check("one spare seat, for 500,000", one_spare_seat(50_000))
check("taking turns, for 500,000", taking_turns(62_500))
check("by smaller dishes, for 500,000", by_smaller_dishes(62_500))

N = 15_000
busy = {
    "one spare seat": one_spare_seat(N),
    "taking turns": taking_turns(N),
    "taking turns, in all sizes": taking_turns(N // 2, step=1),
    "by smaller dishes": by_smaller_dishes(N),
}
stuck = {
    "repointed ones of all sizes": repointed_for_good(range(10, 10 + N), small_count=8),
    "large repointed ones": repointed_for_good([2 * N] * N, small_count=N),
    "held ones": held_in_vain(N),
}
for one, other in itertools.product(busy, stuck):
    check(f"{one}, beside {other}", busy[one], stuck[other])
