#!/usr/bin/env python3
"""Times the Drift screen in Chromium, where two instruments are checked against each other in turn.

Each day's check makes the chain one hop longer, so the last of a year has 365.
"""
import json
import sys
from datetime import date, timedelta

from chromium import run_in_page

# The years that have checks, and the seconds that a step has to stay under.
LABORATORIES = [([2026], 5), ([2024, 2025, 2026], 15)]

STEPS = """
  await click("Start your own")
  await named("h1", "Nothing to trace yet")
  for (const [name, text] of Object.entries(files)) {
    await preview(name, text)
    await confirmImport(name)
  }

  await click("Add")
  await click("A finding of drift")
  type(await field("Instrument"), "A")
  type(await field("Found on"), "2027-01-05")
  await timed("saving a finding", async () => {
    await click("Save")
    await named("h1", "A drifted")
  })

  await visit("Instruments", ".links")
  await visit("Drift", "article tbody tr")
  return { seconds, shown: [...texts("article h2, aside .badge"), texts("circle.reading").length] }
"""


def files_for(years):
    checks = ["Instrument,Against,Checked on,Valid through,Uncertainty"]
    readings = ["Reading,Instrument,Taken,Value"]
    for year in years:
        checks.append(f"A,Reference standard,{year}-01-01,{year + 1}-01-31,1 ppm")
        for number in range(1, 365):
            day = date(year, 1, 1) + timedelta(number)
            checked, against = ("B", "A") if number % 2 else ("A", "B")
            checks.append(f"{checked},{against},{day},{day + timedelta(30)},1 ppm")
            readings.append(f"Run of {day},{checked},{day},1")

    return {"the checks": "\n".join(checks), "the readings": "\n".join(readings)}


def main():
    for years, most_seconds in LABORATORIES:
        found = run_in_page(f"const files = {json.dumps(files_for(years))}; {STEPS}")
        seconds = found["seconds"]
        print(years, json.dumps(seconds, indent=2))
        expected = ["364 readings in doubt", "364 in doubt", 364]
        if found["shown"] != expected:
            sys.exit(f"Expected {expected}, but found {found['shown']}.")
        if max(seconds["saving a finding"], seconds["Drift"]) >= most_seconds:
            sys.exit(f"Drift took {most_seconds} seconds or more.")


main()
