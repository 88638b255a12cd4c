# Calibrated Against What

A web page that traces a laboratory reading back to a reference standard, as things stood that day. It draws the chain as stairs on a timeline: left along each certificate to the day of its check, and then up to the better instrument.

It's written in Stet, whose pages are experimental, and has only been tried in Chromium. It has no server.

    stet run --watch       # serves it at http://127.0.0.1:8080 (needs Node 22.15 or later)
    stet test --scripts    # runs the tests, some of them in Chromium, and three in Python 3.10 or later
    stet prove             # proves the claims
    stet release           # writes the site to site/dist

## Using it

The first visit shows a made-up accelerator laboratory. **Start your own** empties it.

- **Readings.** Pick one to see its chain, and the uncertainty that each hop adds. Drag the slider under the chart to see the chain that it would have had on another day.
- **Instruments** has every certificate on one timeline, and a table of what's due. A search by tag or description narrows the timeline to the matches and the instruments above them. Open an instrument to correct its checks.
- **Drift** lists the readings that each finding puts in doubt, and how it reached them. The list can be downloaded, and its chart is below it. Beyond 20 lanes, that chart and the Instruments timeline leave out the lines between instruments.
- **Add** enters an instrument, a check, a reading or a finding of drift. For the top of a chain, add a check and tick "It was certified as a reference standard".
- **If an instrument fails a check** and is adjusted, tick "It was found out of tolerance, and was adjusted" on that check. If it wasn't adjusted, it has no new certificate, so enter only a finding.
- **If an instrument can't be spared when it's due,** open it and press **Extend** on its certificate.
- **Records** imports a spreadsheet, and downloads or opens a backup. Otherwise everything is kept only in this browser.

Undo (Ctrl+Z) goes back up to 100 changes, until the page is reloaded or another tab saves something.

If the browser's storage is full, changes stay on the page, under a warning that offers to download them. Once there's room, the next change saves them all. But if another tab has saved meanwhile, its records are kept, and these can only be downloaded. Two tabs' changes are never merged, so of two saves within about 5 ms, one can be lost.

The browser asks before the page is closed or reloaded with such changes, or with a form open. Escape asks before it discards what's in a form. A correction is refused if another tab has changed or deleted the record since its form opened, or changed a tag that it names.

If the saved records can't be read, **Records** offers their text, to be mended and opened as a backup. That offer stays after they've been replaced.

## Tags

A new or changed tag is refused, in the form and in an import, if it differs from another instrument's only in case, in the kind of dash or space, or by invisible characters. So are two such new tags in one file. The reason names the other instrument, and says how they differ. Look-alike letters from other alphabets make a different tag.

Older records and backups that have such twins still open. Either twin can be corrected while it keeps its tag, and a row that spells either tag goes to that instrument.

These are choices, where the ticket was silent:

- A cell that differs from a tag only in case isn't a new tag. It names that instrument, even one that the same file brings in.
- A minus sign is a kind of dash, and a tab or a line break is a kind of space. A soft hyphen or a control character is invisible.
- The number of dashes or spaces counts, so a tag with two in a row differs from one with one.

## Extending a certificate

An extension has three parts:

- **Granted on** starts as today, and can't be before the check.
- **Extended through** must be after the certificate's own last day, and can't be before Granted on.
- **Reason** can't be blank.

The instrument can then stay in use on that certificate through the new day, for readings and for checking others. What's due, the timeline and the slider follow, and a newer check takes over as usual. The instrument's sheet shows the certificate's own last day, with the extension's two dates and its reason. So does a hop that needs the extension, and no other. On the charts, the added stretch is dotted.

An extension that's granted after its certificate has expired doesn't cover the days in between, so a reading or a check made then stays broken. Its form says which days those are. If it was really granted in time and only entered late, give the day it was granted.

A certificate keeps one extension, which can be corrected or removed. So a second grant overwrites the first, and keeps its Granted on unless that's changed too. Correcting the check keeps its extension, and is refused if the dates would no longer fit. Deleting the check deletes both. Extensions are saved, backed up and undone like anything else. Older records and backups have none, and spreadsheets have no column for one.

These are choices, where the ticket was silent:

- An extension that's dated in the future gets a remark, and doesn't change what's due until that day.
- An extension isn't a check, so it never begins or ends a drift's doubt as a good check does. After a finding, an older certificate is in doubt however it's extended. But extending a better instrument can make a check against it good, which can take readings out of doubt.
- An extended certificate serves again if it outlasts a newer one, as any other does.
- A spreadsheet's Valid through is the certificate's own last day. So a row still repeats a check that has since been extended, and one with the extended day there is a problem.

## Importing a spreadsheet

**Import a spreadsheet,** under Records or on the empty page, takes one CSV file in UTF-8, with commas or semicolons, and offers a sample of each kind. The header tells the kind. Columns match by name, in any order or case, and those in parentheses may be missing or blank. Other columns and empty rows are ignored.

- Checks: Instrument, Against, Checked on, Valid through, Uncertainty, (k), (Out of tolerance), (Description).
- Readings: Reading, Instrument, Taken, Value, (Unit), (Uncertainty).

If a file of checks has no Out of tolerance column, any column with "tolerance" in its name, in any case, is a problem. So is one with "uncertainty" in its name, in a file of readings with no Uncertainty column. Rename it, or add the missing column. A column such as "Pass/Fail" is ignored like any other, so its failed checks come in as passes.

**Cells** follow the forms' rules, and these:

- Against is a tag, or "Reference standard". A blank never makes a standard. Out of tolerance is yes or no. These words may be in any case.
- An uncertainty needs its % or ppm. A check's is divided by k, which is 1 or more (1 if blank), and rounded up to 0.001 ppm.
- Between semicolons, a decimal comma is read as a point, so `1,200` is 1.2.
- There, a Value or an Uncertainty such as `1.200` is a problem, since its point may separate thousands. That's any number that, sign aside, is one to three digits not starting with 0, a point, and exactly three digits. Write `1200` or `1,200`. In a k, or between commas, a point is always a decimal point.
- Dates are like 2026-09-22, or have slashes or dots and end in a four-digit year. For those, you choose day first or month first, for each file, even if only one order fits.
- A year before 1000 is a problem, as it is in the forms. Older records and backups that have one still open, and it can be corrected.
- An unknown tag in a check's Instrument column makes an instrument, with the first Description given for it, unless it looks like another tag. Any row may be against it. Other unknown tags are problems.

**Repeats.** A row is skipped if the same check or reading is in the records or an earlier row, with values compared as numbers. Any other check that shares its instrument and day with a record or an earlier row is a problem. An import never alters an existing record.

If a file of readings has no Uncertainty column, a row matches a reading whatever that reading's own uncertainty is. If the column is there, a blank means 0, and is compared like any number. A corrected reading isn't a problem: it comes in beside the old one, which has to be deleted by hand.

**Problems.** One problem stops the whole file. Each is listed with its column, its reason and its row as a spreadsheet numbers it.

**The preview** names new instruments and ignored columns, and counts new checks, new findings, skipped rows, and new readings by standing. It remarks on dates in the future, and on adding to the example. It lists each existing reading whose standing or displayed uncertainty would change. Nothing is saved until it's confirmed, and it's redone if another tab saves meanwhile. One Undo takes back the whole import. If storage is full, all of it stays on the page under the usual warning, and none of it is saved.

These are choices, where the ticket was silent:

- Checks are the same if all but the Description and any extension is, after dividing by k. Readings are the same if their name, instrument, day, value, unit and uncertainty are. Case counts in a name or a unit, but not in a tag.
- The displayed uncertainty is both figures on a reading's sheet: the relative one, and the ± in its own unit.
- The forms' limits apply to an uncertainty as it's written, before it's divided. A k is cut off after 18 figures, which can only add to the uncertainty.
- Whatever could be read in two ways is a problem: a column that's named twice, a header with all the columns of both kinds, a row with something past the header's last column, or "Reference standard" under Against when another instrument has that tag. A short row's missing cells are blank.
- If a file isn't UTF-8, has a stray quote or is of neither kind, that's the only problem listed, since its cells can't be told. Otherwise problems are listed once any order of dates has been chosen. A row with a bad cell isn't compared with others until it's mended.
- The apostrophe that a drift's download puts before a cell such as 007 is taken off again.

## The rules

1. Each hop uses the latest certificate that was in force when that instrument was used, and never a later one. The better instrument was used on the day of the check, so the date shifts back.
2. An expired or missing certificate breaks the chain. A broken chain has no combined uncertainty.
3. Combined uncertainty never shrinks on the way down to a reading.
4. A drift puts in doubt every reading whose chain used that instrument since its last good check.
5. A check that found its instrument out of tolerance is also a finding of drift, on its own day. That finding is changed only by changing the check, and one that's entered separately stays separate. The certificate serves as usual, so it can be a good check. In older records and backups, no check is ticked.
6. After a finding, a use of that instrument is in doubt whenever its certificate dates from before the finding's day, even past the next good check. The chain still uses that certificate, with the same uncertainty.
7. A check is never good if the chain above it passes through the instrument being checked. It's still a certificate, so without a finding that changes nothing.
8. An import does exactly what its preview said, or nothing at all.
9. Importing a file again changes nothing, and the order of its rows never changes a chain, an uncertainty or a standing.
10. An imported record is traced and doubted just like a typed one, and its uncertainty is never understated.
11. An extension keeps its certificate in force through the new day, but covers no day before it was granted.
12. An extension never changes the uncertainty that its certificate adds.
13. Removing an extension leaves every chain, uncertainty and standing as if it had never been entered.

### Where the brief is silent

These are choices, which a laboratory might make differently.

- **A check is good** if its own chain is neither broken nor in doubt, and rule 7 allows it. So one drift can push another's last good check further back. The page names the checks that it passed over.
- **Two instruments' checks may each lean on the other's past.** Say Z is checked against X, then X against Y, then Y against Z, and both X and Y are later found to have drifted. Neither of their checks passes through its own instrument, so both are good. The owner has decided that this stays a limit.
- **Doubt doesn't end when the drift is found,** but at the instrument's next good check. A gauge that was checked against it meanwhile is in doubt for as long as that certificate is used.
- **Dates have no time of day.** A certificate covers the day of its check and the day that it expires. The days of the last good check and of the finding are both in doubt. A check on the day of a finding is taken to be the recalibration, and clears the days after it.
- **A reference standard has certificates too,** so it can expire or drift.
- Of two checks on one day, the one entered last is used. An older certificate serves again if it outlasts a newer one, though it's in doubt if a drift has been found since.
- Instruments that vouch for each other on the same day break the chain.
- A reading that's both broken and in doubt is marked broken, and is still in the drift's list.
- **Uncertainties are relative, standard (k = 1) and independent,** so they combine as the root of the sum of their squares. Each is from 0 to 100 %, in steps of 0.001 ppm. That doesn't suit correlated errors, or a scale such as °C whose zero is arbitrary.
- Totals are rounded up to three figures, and so is the ± in a reading's own unit. For that, a value of over 18 figures is first rounded up to 18.
- "Valid for" ends on the day before the same date, or before the month's last day if it has no such date. So six months from August 31, 2026 run through February 27.
- Today is the date where the reader is, and changes within a minute of midnight.
- A date in the future gets a remark, but is accepted. An instrument can't be deleted while a record names it.

## What's proved

These hold for any records. They're proved of the functions that work out the answers, in the files named below. That the page calls the right one, and draws or stores its answer, is only tested. The proofs don't rule out a panic, which is an error that stops a step before it has an answer.

- **The chain** (chain.stet, index.stet).
  - Every hop's certificate is that instrument's, was in force on the day, and is the latest that was. Of two from one day, it's the one entered last. No hop is skipped or repeated, and none was checked after the reading.
  - The chain either reaches a standard, or breaks where nothing was in force or where it comes back on itself. Tracing always ends.
  - A certificate is called missing only if the instrument had never been checked by then. One that's called expired is the last that ran out.
  - Entering, correcting or deleting checks of later dates never changes a reading's hops. It can change whether they're in doubt.
  - The index that the screens use gives that very chain, and always ends too. It searches for the certificate in force only at the first hop.
- **Extensions** (records.stet, chain.stet, entries.stet, lab.stet).
  - A certificate is in force on its own days, and from its extension's Granted on to its Extended through, and on no other day. All that's proved of chains, uncertainty and doubt holds with extensions too.
  - No hop goes past its certificate's own last day, except on an extension that had been granted by then and hadn't run out. So none rests on one that was granted after the reading.
  - A hop names an extension exactly when its certificate wouldn't cover it otherwise. The day given for an expiry is the last on which that certificate was really in force.
  - The form accepts an extension exactly when its dates fit and it has a reason. The result has those dates and that reason, and is otherwise the same check, with the same uncertainty.
  - Correcting a check keeps the extension that its form was given. Giving the form the right one, and refusing just the dates that don't fit, are only tested.
  - Saving an extension and then removing it leaves the very same records, in the same order. Chains, uncertainties and standings are worked out from those alone. Removing one changes nothing else about its check, so corrections made in between stay.
- **Uncertainty** (uncertainty.stet, audit.stet). The total at each hop, and at the reading, is the root of the sum of the squares of its own part and all those above, rounded up to a part per billion. No total is less than the one above it, or than what its own hop adds. There's a total exactly when the chain is whole.
- **The figures** (rounding.stet, figures.stet). A total in % or ppm is rounded up to three figures, and no further. So it's never understated, and rounding never makes it shrink on the way down. The ± in a reading's own unit uses the same rounding, but reading the value, multiplying and writing that text are only tested.
- **Doubt** (doubt.stet, audit.stet).
  - The findings are exactly those that were entered, and one for each ticked check, on its day.
  - A check is good exactly when it certifies a standard, or the chain above it is whole, has no use in doubt and doesn't pass through the instrument being checked.
  - A use of a drifted instrument is in doubt in just two cases. Either no good check lies between it and the finding, or it's on or after the finding's day and relies on a certificate from before that day. The day of the finding is always in doubt. The last and next good checks are the nearest good ones on each side.
  - Those two rules refer to each other, but have just one answer: checks that would be good if they could rely on one another all count as good. Working it out always ends.
  - Entering a finding or ticking a check's box never changes a chain or its uncertainty, and never takes a reading out of doubt or off a finding's list. The order of the findings doesn't matter.
  - A drift's list has exactly the readings whose chains have a use that it puts in doubt, each once, and the finding's count is that list's size. A broken chain counts only up to its break, so a drift above the break doesn't list that reading. Counting traces each reading at most once, however many findings there are.
  - A reading is broken exactly when its chain is, and traceable exactly when its chain is whole and has no use in doubt.
  - No reading is traceable if its chain uses an instrument whose next check found it out of tolerance.
  - No reading is traceable if a hop's instrument was found to have drifted after its certificate's day, and by the day it was used.
  - No reading is traceable unless, between each use in its chain and each finding on that instrument, there's a check whose chain doesn't pass through that instrument.
- **The records** (lab.stet).
  - None names an instrument that isn't there, no two of a kind share an id, and no two instruments share a tag. A change is refused only for a missing instrument, a tag that's taken or looks like another, an instrument that's still in use or a record that isn't as the caller last saw it, and then it changes nothing.
  - After a save or an import, two instruments' tags look alike only if both had those tags before. Which tags look alike, and the reason that's given, are only tested.
  - A save overwrites only the version that it says it's replacing, and a correction never brings back a deleted record. That a form names the version that it opened with, and notices a changed tag, is only tested.
  - A correction keeps its place, a new record goes last, and the others stay as they were, in their order.
  - Saving or deleting a check leaves a chain's hops alone, unless its certificate covers one of that chain's uses, or did before.
  - The records read back from their saved text, or from a backup, just as they were. A backup with a misspelled or repeated field is refused. This takes the browser's JSON parser on trust.
  - None of this says that the browser keeps the text. Storage, Undo and two tabs at once are only tested.
- **An import** (repeats.stet, preview.stet, lab.stet, uncertainty.stet, cells.stet). What's proved is which rows are new, and what confirming a preview does. The steps from the file to the preview are only tested: reading its cells, looking up tags, giving out ids, stopping at a problem, and passing each new row on with its figures unchanged.
  - Confirming a preview adds exactly its new records, after the old ones, which stay as they were. It's refused exactly when the records aren't those that the preview was made from, and then nothing changes.
  - The preview's standings for new readings, and its count of new findings, are those that the records will then have.
  - No existing reading stops being traceable unless the preview lists it. It lists a reading exactly when the standing or uncertainty that it works out would change. That those match the reading's sheet is only tested, and only for readings with no uncertainty of their own.
  - A check is a problem exactly when a record or an earlier row shares its instrument and day, and none is the same. If none is a problem, every row's check comes in once, unless it's in the records already. An import never puts a second check on an instrument's day.
  - Every row's reading comes in once, unless it's in the records already. A row is never skipped for a reading of another name, instrument, day, unit or uncertainty. Comparing values as numbers is only tested, and so is leaving uncertainties out of it for a file with no such column.
  - Once they're in, the same rows add nothing. In another order they add the same checks and readings. Only the readings' order can differ, and which spelling of a repeated value is kept, such as 2.5 or 2.50.
  - Dividing by k rounds up to 0.001 ppm, and no further, so it never understates an uncertainty or turns one into 0.
  - Until day first or month first is chosen, no date is accepted but one like 2026-09-22.
  - No cell is read as a date before the year 1000. That every date column is read that way is only tested.

## What's checked at run time

A record's own limits are checked as it's entered or read back: an uncertainty is from 0 to 100 %, a value is a number, a tag, a subject or a reason isn't blank, a check neither expires before it's made nor is against its own instrument, and an extension's dates fit its check. Saved text and backups are also refused if they repeat an id or a tag, or name a missing instrument. In a backup that's written by hand, a check with no `against` at all makes a reference standard. Before each preview, an import's new records are checked for the same repeats and missing instruments, and for tags that look like others.

## What's only tested

- Reading what's typed in the other forms, and choosing between % and ppm.
- Reading a spreadsheet: its header, cells, tags and problems. Generated files are compared with typing their rows into the forms, and are imported again and in other orders. Others have columns that are nearly named, numbers such as 1.200, tags spelled in two ways and early years. The files in the tests were written by hand or by this page, and none by Excel.
- The ± in a reading's own unit, against rounding by hand on generated values, and at the extremes.
- Everything on the page: the charts, lists, forms, previews, undo and backups. Page tests read back figures and positions, and compare them with answers worked out by hand.
- The reasons that a sheet gives for doubt: which use it names, which checks were passed over, and which old certificates have come back into force.
- That records and backups from before there was a box open with it unticked, and with no extensions.
- That a drift's chart draws each hop once, and that records with twin tags or a year such as 0026 can be corrected.
- What's due, and which days the charts dot. On generated records, the dotted days are compared with the rules day by day, and each hop with what overwriting the expiry date would have given.
- Storage that's full or damaged, and two tabs at once, including one that missed the other's save. Two tabs that save within a few milliseconds can still lose one change, since a browser has no lock on this storage.
- That Save stores what a form holds at that instant, even a keystroke that hasn't been drawn yet. No page test can show that, so test/quick_submit.py tries each form in Chromium. The gate runs it.
- The questions that are asked before unsaved work is left. A phone may not ask at a reload.
- Today's date, in zones behind and ahead of UTC, and across midnight.

With 300 instruments, 2,400 certificates, 5,000 readings and 100 findings, deleting a reading or a finding, or changing screens, took under a second, even with a tenth of the checks ticked. With all of them ticked, the Drift screen took 1.2 s. That was measured by hand. A page test sees that 800 findings don't freeze the Drift screen.

test/large_import.py imports 2,500 checks of 300 instruments, 5,000 readings, a failed check and then a grown register, and fails if a preview or an import takes five seconds. The slowest took about 1 s. With every instrument in a chain of 38, it took 3.1 s, measured by hand before there were extensions.

With all 2,500 of those checks extended, adding or removing an extension took 0.2 s, and the slowest screen 1.8 s, also measured by hand.

test/long_chains.py has two instruments checked against each other in turn, every day, and times saving a finding and going back to Drift. It fails if either takes five seconds with one year of checks, or fifteen with three. The slower took 0.8 s and 2 s. With all three years in one chain it took 8 s, and with ten gauges checked daily for five years, Drift and Instruments each took about 10 s, both measured by hand.

## The code

site/src/rules has the rules, with no vars or views, and its proofs/ has their longer lemmas. site/src/spreadsheet takes a file from its text to a preview, also with no vars or views. site/src/views has the views, each beside its styles and tests. Between them, logbook.stet, editor.stet and importer.stet hold the state, and timeline.stet, entries.stet and figures.stet are plain functions for the chart, the forms and numbers. test/ has three scripts, and the Chromium driver that they share.

It uses Stet's look, data_table, undo, dialog, toasts, tabs, menus, tooltips, shortcuts, combobox, uploads and icons. It leaves these:

- **tree_view,** since an instrument's parent changes with the date, so there's no one tree.
- **zoomable,** since it would magnify the chart's labels, and its drag would fight the slider.
- **panes,** since the list needs only one width, and goes below the sheet on a phone.
