#!/usr/bin/env python3
"""Marks half of 500,000 branches and cuts half the satellites' capacity, with the built program.

Thousands of others then have to be repointed for the marked ones. The files go in the current
folder.
"""
import bank

COUNT, NEW = 500_000, 5000

# A run takes about 2 s.
MOST_SECONDS = 15


def mark(names):
    bank.save("sites", [dict(site, can_visit="no" if site["name"] in names else "yes") for site in sites])


def of_marked(rows):
    return [row for row in rows if row["site"] in marked]


def names_under(heading):
    lines = report.split(f"{heading}: ")[1].split("\n\n")[1].splitlines()
    return [line.split(":")[0] for line in lines]


bank.save_islands(COUNT)
sites, satellites = bank.read("sites"), bank.read("satellites")

before = bank.as_installed(MOST_SECONDS)[:-NEW]
bank.save("installed", before)
capacities = {
    each["name"]: int(each["capacity"]) * [1, 3][at % 2] // 2 for at, each in enumerate(satellites)
}
bank.save("satellites", [dict(each, capacity=capacities[each["name"]]) for each in satellites])

unmarked = bank.run("--as-installed", most_seconds=MOST_SECONDS)
mark(set())
assert bank.run("--as-installed", most_seconds=MOST_SECONDS) == unmarked

marked = {site["name"] for site in sites[::2]}
mark(marked)
after = bank.as_installed(MOST_SECONDS)
assert of_marked(after) == of_marked(before)

report = bank.run(most_seconds=MOST_SECONDS)
left_out = set(names_under("SECOND KIND OF LINK"))
connected = [row for row in after if row["site"] not in left_out]
needs = {site["name"]: int(site["bandwidth"]) for site in sites}
loads = bank.loads(connected, needs)
assert all(used <= capacities[name] for name, used in loads.items())

# A marked branch only loses its link on a satellite that was cut, and has no room left for it.
cut = {each["name"] for each in satellites[::2]}
lost = [row for row in of_marked(before) if row["site"] in left_out]
for row in lost:
    own = row["satellite"]
    assert own in cut and loads[own] + needs[row["site"]] > capacities[own], row

visits = names_under("\nVISITS")
assert len(visits) > 1000 and marked.isdisjoint(visits)

bank.save("installed", after)
assert bank.run(most_seconds=MOST_SECONDS).endswith("\nVISITS: 0\n\nDISHES TO ORDER: 0\n")
stayed = of_marked(connected)
print(f"{len(stayed)} marked branches stayed and {len(lost)} didn't, with {len(visits)} visits")
