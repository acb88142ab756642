#!/usr/bin/env python3
"""Times the built program on networks where a little room is used over and over, so that there are
as many rounds of changes as branches. Each is also run beside branches that nothing can help, which
mustn't be tried in every round. The files go in the current folder.
"""
import collections
import itertools
import os
import subprocess
import time

# A run takes about a second. A look at every branch in each round would take minutes.
MOST_SECONDS = 10

# Each satellite's longitude, and the azimuths of a mast that hides it.
SATELLITES = {
    "Tern": (172, "338,344"), "Petrel": (-150, "61,67"),
    "Albatross": (140, "289,295"), "Noddy": (-170, "30,37"),
}

# A kind of branch is their bandwidths, the satellites that they can see, the one that they're
# installed on, and whether they can be visited. The two numbers are what the plan should have, and
# the weak satellites need a larger dish.
Network = collections.namedtuple("Network", "capacities kinds left_out visits weak", defaults=[""])


def one_spare_seat(n):
    """A working branch goes to Petrel for each new one, and comes back as two others leave Tern."""
    return Network([12 * n, 2, 4 * n, 2 * n], [
        ([2] * 5 * n, "Tern Petrel", "Tern", "yes"),
        ([1] * 2 * n, "Tern Albatross", "Petrel", "yes"),
        ([2] * n, "Albatross Noddy", "Noddy", "yes"),
        ([2] * n, "Noddy", "Petrel", "yes"),
        ([2] * n, "Tern", None, "yes"),
    ], left_out=0, visits=5 * n)


def taking_turns(n, step=0):
    """Two crowds are repointed. Each branch that goes back leaves room for one of the other's to."""
    halves = [1 + step * i for i in range(n)]
    wholes, pairs = [2 * half for half in halves], sorted(halves * 2)
    total = sum(wholes)
    return Network([2 * total, total + wholes[-1], total, 2 * total], [
        (wholes, "Tern Petrel", "Tern", "yes"),
        (wholes, "Noddy Albatross", "Noddy", "yes"),
        (pairs, "Tern Albatross", "Noddy", "yes"),
        (pairs, "Noddy Petrel", "Tern", "yes"),
        (wholes, "Tern", None, "yes"),
        (wholes, "Noddy", None, "yes"),
    ], left_out=0, visits=6 * n)


def by_smaller_dishes(n):
    """The same, but some step aside to Petrel, and only leave it when they can get a smaller dish."""
    network = taking_turns(n)
    network.kinds[2] = ([1] * 2 * n, "Tern Petrel Albatross", "Noddy", "yes")
    return network._replace(weak="Petrel Noddy")


def repointed_for_good(sizes, small_count):
    """Working branches make way for new ones, and the small ones that could leave aren't enough."""
    return Network([sum(sizes) + small_count, sum(sizes), small_count, 0], [
        (sizes, "Tern Petrel", "Tern", "yes"),
        ([1] * small_count, "Tern Albatross", "Petrel", "yes"),
        (sizes, "Tern", None, "yes"),
    ], left_out=0, visits=2 * len(sizes) + small_count)


def held_in_vain(n):
    """Each marked branch needs all the others to leave, and there's room for all but one."""
    return Network([n, n - 1, 0, 0], [
        ([1] * n, "Tern Petrel", "Tern", "yes"),
        ([n] * n, "Tern", "Tern", "no"),
    ], left_out=n, visits=0)


def write(networks):
    """A second network is on the far side of the world, out of sight of the first."""
    sites = ["name,latitude,longitude,altitude_m,rain_mm_h,rain_height_km,availability_percent,"
             "margin_db,bandwidth,can_visit"]
    skyline, installed = ["site,from_azimuth,to_azimuth,elevation"], ["site,satellite,dish"]
    satellites = ["name,longitude,capacity,frequency_ghz,eirp_dbw,carrier_mhz,required_cn_db,"
                  "air_loss_db,rain_k,rain_alpha"]
    dishes = ["name,diameter_m,efficiency,noise_k", "Large,1.8,0.65,105", "Small,1,0.65,105"]
    for side, network in enumerate(networks):
        for (name, (longitude, _)), capacity in zip(SATELLITES.items(), network.capacities):
            slot = (longitude + 180 - 180 * side) % 360 - 180
            power = 46 if name in network.weak else 50
            satellites.append(f"{name}{side},{slot},{capacity},12.2,{power},30,5,0.07,0.025,1.15")

        for bandwidths, sees, own, can_visit in network.kinds:
            masts = [mast for name, (_, mast) in SATELLITES.items() if name not in sees]
            for bandwidth in bandwidths:
                site = len(sites)
                sites.append(f"{site},-18,{178 - 180 * side},10,95,4.9,99.9,2,{bandwidth},{can_visit}")
                skyline.extend(f"{site},{mast},80" for mast in masts)
                if own:
                    installed.append(f"{site},{own}{side},Large")

    os.makedirs("bank", exist_ok=True)
    files = dict(sites=sites, skyline=skyline, satellites=satellites, dishes=dishes, installed=installed)
    for name, lines in files.items():
        with open(f"bank/{name}.csv", "w", encoding="utf-8") as file:
            file.write("\n".join(lines) + "\n")


def check(label, *networks):
    write(networks)
    began = time.monotonic()
    report = subprocess.check_output([os.environ["PROGRAM"], "bank"], timeout=MOST_SECONDS)
    print(f"{label}: {time.monotonic() - began:.2f} s")
    assert f"KIND OF LINK: {sum(each.left_out for each in networks)}\n".encode() in report
    assert f"\nVISITS: {sum(each.visits for each in networks)}\n".encode() in report


check("one spare seat, for 500,000", one_spare_seat(50_000))
check("taking turns, for 500,000", taking_turns(62_500))
check("by smaller dishes, for 500,000", by_smaller_dishes(62_500))

N = 15_000
busy = {
    "one spare seat": one_spare_seat(N),
    "taking turns": taking_turns(N),
    "taking turns, in all sizes": taking_turns(N // 2, step=1),
    "by smaller dishes": by_smaller_dishes(N),
}
stuck = {
    "repointed ones of all sizes": repointed_for_good(range(10, 10 + N), small_count=8),
    "large repointed ones": repointed_for_good([2 * N] * N, small_count=N),
    "held ones": held_in_vain(N),
}
for one, other in itertools.product(busy, stuck):
    check(f"{one}, beside {other}", busy[one], stuck[other])
