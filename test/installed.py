#!/usr/bin/env python3
"""Opens 5,000 branches among 500,000 that are installed, with the built program.

The only spare capacity is on the westernmost satellite, and one in the east loses most of its
own, so thousands of working branches have to make way. The files go in the current folder.
"""
import bank

OLD, NEW = 500_000, 5000

# A run takes about 2 s. Scanning every branch for each move would take minutes.
MOST_SECONDS = 15

bank.save_islands(OLD + NEW)
needs = {site["name"]: int(site["bandwidth"]) for site in bank.read("sites")}
satellites = bank.read("satellites")
bank.save("satellites", [dict(each, capacity=int(each["capacity"]) * 11 // 10) for each in satellites])

# The last branches that are listed are the new ones.
before = bank.as_installed(MOST_SECONDS)[:OLD]
bank.save("installed", before)
capacities = bank.loads(before, needs)
capacities[satellites[0]["name"]] += 100_000
cut = satellites[18]["name"]
capacities[cut] //= 10
bank.save("satellites", [dict(each, capacity=capacities[each["name"]]) for each in satellites])

after = bank.as_installed(MOST_SECONDS)
assert all(used <= capacities[name] for name, used in bank.loads(after, needs).items())
given = {row["site"]: row["satellite"] for row in after}
kept = [row for row in before if row["satellite"] != cut]
assert all(row["site"] in given for row in kept)
repointed = sum(given[row["site"]] != row["satellite"] for row in kept)
assert 1000 < repointed <= len(given) - len(kept), repointed

visits = len({tuple(row.values()) for row in after} - {tuple(row.values()) for row in before})
assert f"\nVISITS: {visits}\n" in bank.run(most_seconds=MOST_SECONDS)

bank.save("installed", after)
assert bank.run(most_seconds=MOST_SECONDS).endswith("\nVISITS: 0\n\nDISHES TO ORDER: 0\n")
print(f"{len(after)} cards, {visits} visits and {repointed} working branches repointed")
