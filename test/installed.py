#!/usr/bin/env python3
"""Opens 5,000 branches among 500,000 that are installed, with the built program.

The only spare capacity is on the westernmost satellite, and one in the east loses most of its
own, so thousands of working branches have to make way. The files go in the current folder.
"""
import collections
import csv
import os
import subprocess
import sys
import time

OLD, NEW = 500_000, 5000

# A run takes about 2 s. Scanning every branch for each move would take minutes.
MOST_SECONDS = 15


def read(name):
    with open(f"bank/{name}.csv", encoding="utf-8", newline="") as file:
        return list(csv.DictReader(file))


def save(name, rows):
    with open(f"bank/{name}.csv", "w", encoding="utf-8", newline="") as file:
        writer = csv.DictWriter(file, rows[0].keys())
        writer.writeheader()
        writer.writerows(rows)


def run(*options):
    began = time.monotonic()
    output = subprocess.check_output([os.environ["PROGRAM"], "bank", *options], encoding="utf-8")
    seconds = time.monotonic() - began
    assert seconds < MOST_SECONDS, seconds
    print(f"dishplan bank {' '.join(options)}: {seconds:.2f} s")
    return output


def as_installed():
    return list(csv.DictReader(run("--as-installed").splitlines()))


def loads(rows):
    used = collections.Counter()
    for row in rows:
        used[row["satellite"]] += needs[row["site"]]
    return used


bench = os.path.join(os.path.dirname(__file__), "..", "bench", "islands.py")
subprocess.check_call([sys.executable, bench, "bank", str(OLD + NEW)])
needs = {site["name"]: int(site["bandwidth"]) for site in read("sites")}
satellites = read("satellites")
save("satellites", [dict(each, capacity=int(each["capacity"]) * 11 // 10) for each in satellites])

# The last branches that are listed are the new ones.
before = as_installed()[:OLD]
save("installed", before)
capacities = loads(before)
capacities[satellites[0]["name"]] += 100_000
cut = satellites[18]["name"]
capacities[cut] //= 10
save("satellites", [dict(each, capacity=capacities[each["name"]]) for each in satellites])

after = as_installed()
assert all(used <= capacities[name] for name, used in loads(after).items())
given = {row["site"]: row["satellite"] for row in after}
kept = [row for row in before if row["satellite"] != cut]
assert all(row["site"] in given for row in kept)
repointed = sum(given[row["site"]] != row["satellite"] for row in kept)
assert 1000 < repointed <= len(given) - len(kept), repointed

visits = len({tuple(row.values()) for row in after} - {tuple(row.values()) for row in before})
assert f"\nVISITS: {visits}\n" in run()

save("installed", after)
assert run().endswith("\nVISITS: 0\n\nDISHES TO ORDER: 0\n")
print(f"{len(after)} cards, {visits} visits and {repointed} working branches repointed")
