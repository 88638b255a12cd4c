# Calibrated Against What

A web page that traces a laboratory reading back to a reference standard, as things stood that day. It draws the chain as stairs on a timeline: left along each certificate to the day of its check, and then up to the better instrument.

It's written in Stet, whose pages are experimental, and has only been tried in Chromium. It has no server.

    stet run --watch    # serves it at http://127.0.0.1:8080 (needs Node 22.15 or later)
    stet test           # runs the tests, some of them in Chromium
    stet prove          # proves the claims
    stet release        # writes the site to site/dist

## Using it

The first visit shows a made-up accelerator laboratory. **Start your own** empties it.

- **Readings.** Pick one to see its chain, and the uncertainty that each hop adds. Drag the slider under the chart to see the chain that it would have had on another day.
- **Instruments** has every certificate on one timeline, and a table of what's due. Open an instrument to correct its checks.
- **Drift** lists the readings that each finding puts in doubt, and how it reached them. The list can be downloaded.
- **Add** enters an instrument, a check, a reading or a finding of drift. For the top of a chain, add a check and tick "It was certified as a reference standard".
- **Records** downloads or opens a backup. Otherwise everything is kept only in this browser.

Undo (Ctrl+Z) goes back up to 100 changes, until the page is reloaded or another tab saves something.

## The rules

1. Each hop uses the latest certificate that was in force when that instrument was used, and never a later one. The better instrument was used on the day of the check, so the date shifts back.
2. An expired or missing certificate breaks the chain. A broken chain has no combined uncertainty.
3. Combined uncertainty never shrinks on the way down to a reading.
4. A drift puts in doubt every reading whose chain used that instrument since its last good check.

### Where the brief is silent

These are choices, which a laboratory might make differently.

- **A check is good** if its own chain is neither broken nor in doubt. So one drift can push another's last good check further back. The page names the checks that it passed over.
- **Doubt doesn't end when the drift is found,** but at the instrument's next good check. A gauge that was checked against it meanwhile is in doubt for as long as that certificate is used.
- **Dates have no time of day.** A certificate covers the day of its check and the day that it expires. The days of the last good check and of the finding are both in doubt. A check on the day of a finding is taken to be the recalibration, and clears the days after it.
- **A reference standard has certificates too,** so it can expire or drift.
- Of two checks on one day, the one entered last is used. An older certificate serves again if it outlasts a newer one.
- Instruments that vouch for each other on the same day break the chain.
- A reading that's both broken and in doubt is marked broken, and is still in the drift's list.
- **Uncertainties are relative, standard (k = 1) and independent,** so they combine as the root of the sum of their squares. Each is from 0 to 100 %, in steps of 0.001 ppm. Totals are rounded up to three figures. That doesn't suit correlated errors, or a scale such as °C whose zero is arbitrary.
- A date in the future gets a remark, but is accepted. An instrument can't be deleted while a record names it.

## What's proved

These hold for any records, of the functions in site/src/rules. They're about calls that return.

- **The chain** (chain.stet). Every hop's certificate is that instrument's, was in force on the day, and is the latest that was. No hop is skipped, and none was checked after the reading. The chain either reaches a standard, or breaks where nothing was in force or where it comes back on itself. Tracing always ends.
- **Uncertainty** (uncertainty.stet, audit.stet). A reading's total is the root of the sum of the squares of every hop and its own part, rounded up to a part per billion. No total is less than the one above it, or than what its own hop adds. There's a total exactly when the chain is whole.
- **Doubt** (doubt.stet, audit.stet). A use of a drifted instrument is in doubt exactly when no good check lies between it and the finding, and working that out always ends. A reading is in a drift's list exactly when its chain has such a use, and is traceable exactly when its chain is whole and has none. The claims share `is_good` with the code, so what counts as a good check is only tested.
- **The records** (lab.stet). None names an instrument that isn't there. Saving or deleting one leaves the others, and a change that's refused changes nothing.

## What's only tested

- Which of two checks on one day is used, and whether a break is called expired or missing.
- That entering later checks never changes an earlier chain, and the exact totals partway down one.
- Reading and writing figures, including the rounding to three figures and the ± in a reading's own unit.
- Everything on the page: the charts, lists, forms, undo, backups, storage and two tabs at once. Page tests read back figures and positions, and compare them with answers worked out by hand.

With 300 instruments, 2,400 certificates and 5,000 readings, saving or changing screens took under a second. That was measured once, and no test keeps it so.

## The code

site/src/rules has the rules, with no vars or views. site/src/views has the views, each beside its styles and tests. Between them, logbook.stet and editor.stet hold the state, and timeline.stet, entries.stet and figures.stet are plain functions for the chart, the forms and numbers.

It uses Stet's look, data_table, undo, dialog, toasts, tabs, menus, tooltips, shortcuts, combobox, uploads and icons. It leaves these:

- **tree_view,** since an instrument's parent changes with the date, so there's no one tree.
- **zoomable,** since it would magnify the chart's labels, and its drag would fight the slider.
- **panes,** since the list needs only one width, and goes below the sheet on a phone.
