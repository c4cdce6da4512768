#!/usr/bin/env python3
"""Runs each command of the built program on ten years of a busy shop: 50 parcels a day."""
import datetime
import json
import os
import subprocess
import time

TODAY = datetime.date(2025, 6, 2)
DAYS, PER_DAY, SHELVES = 3650, 50, 40


def run(*arguments, on=TODAY):
    start = time.monotonic()
    command = [os.environ["PROGRAM"], "--on", str(on), *arguments]
    output = subprocess.run(command, check=True, stdout=subprocess.PIPE, text=True).stdout
    print(f"{time.monotonic() - start:5.2f} s  {' '.join(arguments)}")
    return output


def day(days_ago):
    return str(TODAY - datetime.timedelta(days_ago))


def parcel(age, number):
    """One in ten waits nine days for the van, and the rest are collected within five."""
    stay, fate = (9, "returned") if number % 10 == 0 else (1 + number % 5, "collected")
    return {
        "details": {
            "code": f"P{age}-{number}",
            "courier": "SWIFT",
            "customer": f"Zoë Customer{age * PER_DAY + number}",
            "size": "small",
        },
        "arrived": day(age),
        "terms": {"days": 7, "counting": "calendar", "counts_arrival_day": False},
        "last_day": day(age - 7),
        "place": {fate: day(age - stay)} if stay <= age else {"shelf": f"S{number % SHELVES}"},
    }


run("courier", "swift", "--days", "7")
for shelf in range(SHELVES):
    run("shelf", f"S{shelf}", "--room", "20")
with open("parcels.json") as file:
    shop = json.load(file)
shop["parcels"] = [parcel(age, n) for age in reversed(range(DAYS)) for n in range(PER_DAY)]
with open("parcels.json", "w") as file:
    json.dump(shop, file)

assert "| SHELF S" in run("arrive", "swift", "new", "large", "Ann Lee")
assert "NEW" in run("find", "lee")
assert "NEW" in run("find", "annle")
assert "| OVERFLOW" in run("move", "new", "overflow")
assert "accept " in run("tomorrow")
assert "Move NEW" in run("tidy")
assert "Anne Lee" in run("correct", "new", "--name", "Anne Lee")
assert run("collect", "new", "NEW").count("collected NEW") == 1
assert "| SHELF S" in run("put-back", "new")
assert run("labels").count("| SHELF ") == SHELVES
assert "Open from 10:00" in run("hours", "10:00", "18:00")
assert "at 16:00, share 2" in run("van", "swift", "--at", "16:00", "--share", "2")
assert "No SWIFT van" in run("no-van", "swift", day(0))
assert "16:00 SWIFT: accept " in run("tomorrow")
piles = run("returns")
assert "5 parcels to return" in piles and "SWIFT next calls: Tue 3 Jun 2025." in piles
assert "5 parcels handed over" in run("hand-over", "swift")
assert "Now held for longer" in run("close", day(-1))
learned = run("tomorrow").splitlines()[-1]
assert "Now held for longer" in run("closed-weekly", "sun")
assert run("tomorrow").splitlines()[-1] == learned
assert "8 calendar days" in run("courier", "swift", "--days", "8")
assert "21 spaces" in run("shelf", "S0", "--room", "21")
assert f"Received {DAYS * PER_DAY + 1}:" in run("status")
assert "Courier SWIFT is removed." in run("remove-courier", "swift", on=day(-30))
assert f"Received {DAYS * PER_DAY + 1}: 0 on shelves, 0 in overflow," in run("status")
