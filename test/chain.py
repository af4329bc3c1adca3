#!/usr/bin/env python3
"""Runs the built program, $PROGRAM, on a made-up chain whose shelves are known.

Stock is stolen from some shelves, and two people then count each shelf at different times. The
adjustments have to be exactly the thefts, and each book has to end up equal to its shelf.
An argument sets the number of stores, each of which has 1,000 items and 20,000 movements.
"""
import csv
import os
import random
import subprocess
import sys
import tempfile
import time

stores = int(sys.argv[1]) if len(sys.argv) > 1 else 25
items = [f"item{number}" for number in range(1000)]
rng = random.Random(1)
program = os.path.abspath(os.environ["PROGRAM"])

# A package's scripts start in the project's own folder. This one is removed on exit.
scratch = tempfile.TemporaryDirectory()
os.chdir(scratch.name)
os.mkdir("chain")


def sheet(name, header):
    file = open(f"chain/{name}.csv", "w")
    file.write(header + "\n")
    return file


def run(name):
    started = time.monotonic()
    command = [program, name, "chain", "--at", "2027-01-21T00:00:00Z"]
    output = subprocess.run(command, check=True, stdout=subprocess.PIPE, text=True).stdout
    print(f"{name}: {time.monotonic() - started:.1f} s")
    return csv.DictReader(output.splitlines())


header = "name,min_value,tolerance,small_limit,interval_days,shortest_days,sales_limit,pick_limit"
with sheet("classes", header) as file:
    file.write("C,0,3,6,60,7,500,3\nA,100,0,0,14,3,200,1\n")
with sheet("items", "item,unit_value") as file:
    file.writelines(f"{item},{rng.randrange(200)}.50\n" for item in items)
sheet("managers", "store,manager,from,until").close()
sheet("failed_picks", "store,item,at,wanted").close()
sheet("decisions", "store,item,counted_at,counted_by,difference,at,manager,verdict").close()

shelves, thefts = {}, {}
movements = sheet("movements", "store,item,at,kind,units")
counts = sheet("counts", "store,item,at,counted_by,units")
with movements, counts:
    for store in range(stores):
        for item in items:
            key = (f"store{store}", item)
            prefix = f"store{store},{item},2027-01-"
            stolen = rng.choice([0, 0, 1, 3, 4, 30])
            shelf = 200 - stolen
            rows = [f"{prefix}01T08:00:00Z,opening,200\n"]
            for day in range(2, 21):
                sold = rng.randrange(5)
                shelf -= sold
                rows.append(f"{prefix}{day:02}T12:00:00Z,sale,{sold}\n")
                if day in (10, 13):
                    counts.write(f"{prefix}{day}T18:00:00Z,counter{day},{shelf}\n")
            rng.shuffle(rows)
            movements.writelines(rows)
            shelves[key] = shelf
            if stolen:
                thefts[key] = stolen

adjusted = [((row["store"], row["item"]), -int(row["adjustment"])) for row in run("adjustments")]
assert adjusted == sorted(thefts.items())
assert {(row["store"], row["item"]): int(row["book"]) for row in run("confidence")} == shelves
for name in ["approvals", "counts", "refusals"]:
    assert list(run(name)) == [], name
