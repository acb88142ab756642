#!/usr/bin/env python3
"""Plans a large made-up network with the built program, and checks the rules on what it prints.

Capacity is short, so that satellites fill up and sites have to be moved. The files are written to
the current folder. An argument sets the number of sites.
"""
import collections
import random
import re
import sys

import bank

SITE_COUNT = int(sys.argv[1]) if len(sys.argv) > 1 else 50_000
SATELLITE_COUNT = 24
DIAMETERS = [1.8, 0.6, 3.8, 0.74, 1.2, 0.98, 2.4, 1.5]
BANDS = [(3.9, 36, 0.0002, 1.4), (12.2, 46, 0.025, 1.15), (19.7, 52, 0.091, 1.02)]
CARD = re.compile(
    r"^(\S+)\n  Satellite  (\S+) at .*\n  Dish .*\n  Azimuth    (\S+)°.*\n  Elevation  (\S+)°.*\n"
    r"  Distance .*\n  Bandwidth  ([\d,]+) .*\n  Rain loss .*\n  Spare      (\S+) dB",
    re.MULTILINE,
)

rng = random.Random(1)


def between(low, high):
    return round(rng.uniform(low, high), 2)


def make_site(name):
    return dict(
        name=name, latitude=between(-30, 30), longitude=between(-180, 180),
        altitude_m=between(0, 900), rain_mm_h=between(20, 150), rain_height_km=between(4, 5.3),
        availability_percent=rng.choice([99, 99.5, 99.9, 99.99]), margin_db=between(0, 10),
        bandwidth=rng.choice([1, 1, 2, 2, 4, 10]) * 128 + rng.randrange(8),
    )


def make_obstacle(site):
    return dict(
        site=site, from_azimuth=between(0, 360), to_azimuth=between(0, 360),
        elevation=between(0, 75),
    )


def make_satellite(number):
    frequency, power, k, alpha = BANDS[number % len(BANDS)]
    return dict(
        name=f"sat{number}", longitude=number * 360 / SATELLITE_COUNT - 180,
        capacity=int(SITE_COUNT / SATELLITE_COUNT * 128 * between(1, 3.5)), frequency_ghz=frequency,
        eirp_dbw=power, carrier_mhz=30, required_cn_db=5, air_loss_db=0.1, rain_k=k,
        rain_alpha=alpha,
    )


def hides(obstacle, azimuth, elevation):
    start, end = obstacle["from_azimuth"], obstacle["to_azimuth"]
    inside = start <= azimuth <= end if start <= end else not end < azimuth < start
    return inside and elevation <= obstacle["elevation"]


sites = {f"site{i}": make_site(f"site{i}") for i in range(SITE_COUNT)}
skylines = {name: [make_obstacle(name) for _ in range(rng.randrange(5))] for name in sites}
satellites = [make_satellite(number) for number in range(SATELLITE_COUNT)]
bank.save("sites", list(sites.values()))
bank.save("skyline", [obstacle for skyline in skylines.values() for obstacle in skyline])
bank.save("satellites", satellites)
bank.save("dishes", [dict(name=f"dish{d}", diameter_m=d, efficiency=0.65, noise_k=110) for d in DIAMETERS])

report = bank.run()
cards = CARD.findall(report)
used = collections.Counter()
for name, satellite, azimuth, elevation, bandwidth, spare in cards:
    assert float(elevation) > 0, name
    assert not any(hides(each, float(azimuth), float(elevation)) for each in skylines[name]), name
    assert float(spare) >= sites[name]["margin_db"], name
    units = int(bandwidth.replace(",", ""))
    assert units == sites[name]["bandwidth"], name
    used[satellite] += units

room = {each["name"]: each["capacity"] - used[each["name"]] for each in satellites}
assert min(room.values()) >= 0, room

left_over = re.findall(r"^(site\d+): (.*)", report, re.MULTILINE)
assert sorted(row[0] for row in cards + left_over) == sorted(sites)
for name, reason in left_over:
    if reason.startswith("no room"):
        assert all(room[each] < sites[name]["bandwidth"] for each in re.findall(r"sat\d+", reason)), name

reasons = collections.Counter(" ".join(reason.split()[:2]) for _, reason in left_over)
assert set(reasons) == {"no room", "no dish", "no satellite"}, reasons
assert len(cards) > SITE_COUNT * 0.8, len(cards)
print(f"{len(cards)} cards and {dict(reasons)}, with {sum(room.values())} units free")
