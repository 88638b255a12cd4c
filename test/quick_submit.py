#!/usr/bin/env python3
"""Checks that Save stores what a form holds at that instant, as a barcode scanner needs.

A page test can't, since it draws after every step. This opens the built site in Chromium, and in
each form types a last character and submits in one go, so that nothing can be drawn in between.
"""
import sys

from chromium import run_in_page

# Runs in the page, and returns the records that it has saved.
STEPS = """
  // The last field's last character is the one that's never drawn.
  const submit = async (kind, fields) => {
    const [lastLabel, lastText] = fields.pop()
    for (const [label, text] of fields) type(await field(label), text)
    const input = await field(lastLabel)
    type(input, lastText.slice(0, -1))
    await drawn()
    type(input, lastText)
    input.form.requestSubmit()
    await until(`the form for ${kind} to close`, () => !document.querySelector("form"))
  }

  const add = async (kind, fields) => {
    await click("Add")
    await click(kind)
    await submit(kind, fields)
  }

  await click("Start your own")
  await named("h1", "Nothing to trace yet")
  await add("An instrument", [["Tag", "VG-214"]])
  await add("An instrument", [["Tag", "IG-7"], ["Description", "Gauge"]])
  await add("An instrument", [["Tag", "SE-1"], ["Description", "Standard"]])
  await add("A check", [
    ["Instrument", "IG-7"], ["Checked against", "SE-1"], ["Valid through", "9999-12-30"],
    ["Uncertainty it adds", "12"],
  ])
  await add("A reading", [["What was measured", "Arc"], ["Instrument", "IG-7"], ["Value", "34"]])
  await add("A finding of drift", [["Instrument", "IG-7"], ["What was found", "Bent"]])
  ;(await named("hgroup a", "IG-7")).click()
  await click("Extend")
  await submit("an extension", [["Extended through", "9999-12-31"], ["Reason", "In a run"]])
  const key = Object.keys(localStorage).find(it => it.endsWith("/laboratory"))
  return JSON.parse(localStorage.getItem(key))
"""


def main():
    lab = run_in_page(STEPS)
    saved = [
        lab["instruments"][0]["tag"],
        lab["certificates"][0]["uncertainty"],
        lab["readings"][0]["value"],
        lab["drifts"][0]["note"],
        lab["certificates"][0]["extension"]["reason"],
    ]
    typed = ["VG-214", 120_000_000, "34", "Bent", "In a run"]
    if saved != typed:
        sys.exit(f"The forms held {typed}, but saved {saved}.")


main()
