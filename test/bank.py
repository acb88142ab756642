"""What the scripts here share: a bank's CSV files, which go in bank/ in the current folder, and a
way to run the built program on them. A row is a dict from each column's name to its cell.
"""
import collections
import csv
import os
import subprocess
import sys
import time

FOLDER = "bank"


def rows_in(text):
    header, *rows = csv.reader(text.splitlines())
    return [dict(zip(header, row)) for row in rows]


def read(name):
    with open(f"{FOLDER}/{name}.csv", encoding="utf-8") as file:
        return rows_in(file.read())


def save(name, rows):
    """Every row has to have the same columns, in the same order."""
    os.makedirs(FOLDER, exist_ok=True)
    with open(f"{FOLDER}/{name}.csv", "w", encoding="utf-8", newline="") as file:
        writer = csv.writer(file)
        writer.writerow(rows[0])
        writer.writerows(map(dict.values, rows))


def save_islands(branch_count):
    """Writes the network that the program is timed on."""
    script = os.path.join(os.path.dirname(__file__), "..", "bench", "islands.py")
    subprocess.check_call([sys.executable, script, FOLDER, str(branch_count)])


def run(*options, most_seconds=None):
    """Returns what the program prints. It raises an error if that fails or takes too long."""
    began = time.monotonic()
    output = subprocess.check_output([os.environ["PROGRAM"], FOLDER, *options], timeout=most_seconds)
    print(f"{' '.join(['dishplan', FOLDER, *options])}: {time.monotonic() - began:.2f} s")
    return output.decode()


def as_installed(most_seconds):
    return rows_in(run("--as-installed", most_seconds=most_seconds))


def loads(installed, needs):
    """Returns the units that rows of installed.csv take on each satellite, given each site's."""
    used = collections.Counter()
    for row in installed:
        used[row["satellite"]] += needs[row["site"]]
    return used
