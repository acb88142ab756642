#!/usr/bin/env python3
"""Marks half of 500,000 branches and cuts half the satellites' capacity, with the built program.

Thousands of others then have to be repointed for the marked ones. The files go in the current
folder. No name in them has a comma or a quote.
"""
import collections
import os
import subprocess
import sys

COUNT, NEW = 500_000, 5000

# A run takes about 2 s.
MOST_SECONDS = 15


def rows_in(text):
    return [tuple(line.split(",")) for line in text.splitlines()]


def read(name):
    with open(f"bank/{name}.csv", encoding="utf-8") as file:
        return rows_in(file.read())


def save(name, rows):
    with open(f"bank/{name}.csv", "w", encoding="utf-8") as file:
        file.writelines(",".join(row) + "\n" for row in rows)


def run(*options):
    command = [os.environ["PROGRAM"], "bank", *options]
    return subprocess.check_output(command, encoding="utf-8", timeout=MOST_SECONDS)


def mark(names):
    rows = [(*site, "no" if site[0] in names else "yes") for site in sites]
    save("sites", [(*sites_header, "can_visit"), *rows])


bench = os.path.join(os.path.dirname(__file__), "..", "bench", "islands.py")
subprocess.check_call([sys.executable, bench, "bank", str(COUNT)])
sites_header, *sites = read("sites")
satellites_header, *satellites = read("satellites")

before = rows_in(run("--as-installed"))[:-NEW]
save("installed", before)
capacities = {each[0]: int(each[2]) * [1, 3][at % 2] // 2 for at, each in enumerate(satellites)}
changed = [(*each[:2], str(capacities[each[0]]), *each[3:]) for each in satellites]
save("satellites", [satellites_header, *changed])

unmarked = run("--as-installed")
mark(set())
assert run("--as-installed") == unmarked

marked = {site[0] for site in sites[::2]}
mark(marked)
after = rows_in(run("--as-installed"))
assert [row for row in after if row[0] in marked] == [row for row in before if row[0] in marked]

report = run()
no_card = report.split("SECOND KIND OF LINK: ")[1].split("\n\n")[1].splitlines()
left_out = {line.split(":")[0] for line in no_card}
connected = [row for row in after[1:] if row[0] not in left_out]
stayed = {row for row in connected if row[0] in marked}

needs, loads = {site[0]: int(site[8]) for site in sites}, collections.Counter()
for site, satellite, _ in connected:
    loads[satellite] += needs[site]
assert all(used <= capacities[name] for name, used in loads.items())

# A marked branch only loses its link on a satellite that was cut, and has no room left for it.
cut = {each[0] for each in satellites[::2]}
lost = [row for row in before if row[0] in marked and row not in stayed]
assert all(own in cut and loads[own] + needs[site] > capacities[own] for site, own, _ in lost)

visits = report.split("\nVISITS: ")[1].split("\n\n")[1].splitlines()
assert len(visits) > 1000 and not any(line.split(":")[0] in marked for line in visits)

save("installed", after)
assert run().endswith("\nVISITS: 0\n\nDISHES TO ORDER: 0\n")
print(f"{len(stayed)} marked branches stayed and {len(lost)} didn't, with {len(visits)} visits")
