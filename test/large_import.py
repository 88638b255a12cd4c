#!/usr/bin/env python3
"""Imports a laboratory of 300 instruments into the built site, and times each step in Chromium."""
import json
import sys
from datetime import date, timedelta

from chromium import run_in_page

MOST_SECONDS = 5
CHECKS_HEADER = "Instrument,Against,Checked on,Valid through,Uncertainty,k,Out of tolerance"

STEPS = """
  const previews = {}, changed = {}

  const bringIn = async name => {
    await preview(name, files[name])
    previews[name] = texts("dialog dd").join(" | ")
    changed[name] = parseInt(texts("dialog h3")[0])
    await confirmImport(name)
  }

  await click("Start your own")
  await named("h1", "Nothing to trace yet")
  await bringIn("the checks")
  await bringIn("the readings")
  await bringIn("a failed check")
  await visit("Drift", "article tbody tr")
  const drift = {
    lanes: texts(".lanes .tag").length,
    isAsPreviewed: texts("article h2")[0] === `${changed["a failed check"]} readings in doubt`,
    isListInView: document.querySelector("article tbody tr").getBoundingClientRect().bottom <= 900,
  }

  await visit("Instruments", ".links")
  const timeline = { lanes: texts(".lanes .tag").length, lines: texts(".links line").length }
  await bringIn("the grown register")
  return { seconds, previews, drift, timeline }
"""


def better(number):
    """I-0 is the standard. I-1 has I-2 to I-38 below it, and the rest are up to five hops down."""
    if number in (1, 39):
        return 0
    top = 1 if number < 39 else 39
    return top + (number - top - 1) // 7


def check(number, year, percent="0.5", failed="no"):
    day = date(year, 1, 1) + timedelta(number // 10)
    against = f"I-{better(number)}" if number else "Reference standard"
    return f"I-{number},{against},{day},{day + timedelta(400)},{percent} %,2,{failed}"


def reading(number):
    day = date(2018, 2, 1) + timedelta(number * 7 % 2880)
    return f"Run {number},I-{number % 300},{day},{number + 1}.5e-9,mbar"


def main():
    checks = [check(n % 300, 2018 + n // 300) for n in range(2400)]
    checks += [check(n, 2026) for n in range(200, 300)]

    # These come a day after I-39's own checks, so they change most readings' uncertainties.
    more = [f"I-39,I-0,{year}-01-05,{year + 1}-03-01,3 %" for year in range(2018, 2026)]
    files = {
        "the checks": [CHECKS_HEADER, *checks],
        "the readings": ["Reading,Instrument,Taken,Value,Unit", *map(reading, range(5000))],
        "a failed check": [CHECKS_HEADER, check(1, 2026, failed="yes")],
        "the grown register": [CHECKS_HEADER, *checks, *more],
    }

    texts = {name: "\n".join(lines) for name, lines in files.items()}
    found = run_in_page(f"const files = {json.dumps(texts)}; {STEPS}")
    seconds = found.pop("seconds")
    print(json.dumps(seconds, indent=2))
    expected = {
        "previews": {
            "the checks": "2,500 | 0 | 0",
            "the readings": "5,000 | 5,000 | 0 | 0 | 0",
            "a failed check": "1 | 1 | 0",
            "the grown register": "8 | 0 | 2,500",
        },
        "drift": {"lanes": 39, "isAsPreviewed": True, "isListInView": True},
        "timeline": {"lanes": 300, "lines": 0},
    }

    if found != expected:
        sys.exit(f"Expected {expected}, but found {found}.")
    if max(seconds.values()) >= MOST_SECONDS:
        sys.exit(f"A step took {MOST_SECONDS} seconds or more.")


main()
