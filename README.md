# Calibrated Against What

In a laboratory, every gauge is checked against a better instrument, which was itself checked against another. This web page keeps those checks, and follows a reading up that chain to a reference standard, as things stood that day. It adds up the uncertainty on the way. If an instrument is later found to have drifted, the page lists the readings that are in doubt.

It has no server, so your records stay in your browser. It's written in Stet.

## Run it

    stet run --watch

Then open http://127.0.0.1:8080. This needs Node 22.15 or later. To put the page on a host, run `stet release` and serve site/dist.

The first visit shows a made-up accelerator laboratory, where you can try the page's main job.

1. **Trace a reading.** Under Readings, click "Undulator peak field". It's 0.8621 T, ± 6.92e-5 T (80.2 ppm), and it's Traceable. The chart draws its chain as stairs, which run left to the day of each check and then up to the better instrument. The list below it has the same hops, from the standard down:

   | Instrument | Used on | Its certificate | Adds | Total |
   |-|-|-|-|-|
   | RB-1 | May 21, 2024 | Reference standard, Nov 2, 2023 | 0.01 ppm | ± 0.01 ppm |
   | NMR-3 | Jan 14, 2025 | Against RB-1, May 21, 2024 | 5 ppm | ± 5.01 ppm |
   | HP-9 | Sep 2, 2025 | Against NMR-3, Jan 14, 2025 | 80 ppm | ± 80.2 ppm |

2. **Report a drift.** Click **Add**, and then **A finding of drift**. Enter `NMR-3` as the Instrument and February 1, 2025 as Found on, and click **Save**.
3. **See what's in doubt.** The page shows that the last good check was on May 21, 2024, and the next on May 11, 2026. It lists two readings. "Spectrometer field" was read from NMR-3 directly, and the doubt reached "Undulator peak field" by NMR-3 → HP-9.
4. Click "Undulator peak field" in that list. It's now In doubt, with the same uncertainty.

Click **Undo** to take the finding back, and then **Start your own** to empty the laboratory.

## Find your way around

- **Readings** shows each reading's chain. Drag the slider under the chart to see the chain that it would have had on another day.
- **Instruments** has every certificate on one timeline, and a table of what's due. A search by tag or description narrows the timeline to the matches and the instruments above them. Open an instrument to correct its checks, or to **Extend** a certificate if the instrument can't be spared.
- **Drift** lists and charts the readings that each finding puts in doubt. The list can be downloaded.
- **Add** enters an instrument, a check, a reading or a finding of drift. For the top of a chain, add a check and tick "It was certified as a reference standard". If an instrument failed a check and was adjusted, tick "It was found out of tolerance, and was adjusted". If it wasn't adjusted, it has no new certificate, so enter only a finding.
- **Records** imports a spreadsheet, and downloads or opens a backup.

## The rules

### Chains

Each check gives its instrument a certificate. An instrument is *used* when it takes a reading or checks another instrument, and each use in a chain is a *hop*.

1. Each hop uses the latest certificate that was in force when its instrument was used, and never a later one. The better instrument was used on the day of that check, so the date shifts back.
2. Of two checks on one day, the one entered last is used. An older certificate serves again if it outlasts a newer one.
3. Dates have no time of day. A certificate is in force from the day of its check through its last day.
4. An expired or missing certificate breaks the chain, and so do instruments that vouch for each other on the same day. A reference standard has certificates too, so it can expire or drift.
5. A reading is Broken if its chain is, even if it's also in doubt. Otherwise it's In doubt or Traceable. This is its *standing*.

### Uncertainty

6. Uncertainties are relative, standard (k = 1) and independent. Each is from 0 to 100 %, in steps of 0.001 ppm.
7. Those of a chain's certificates and the reading's own combine as the root of the sum of their squares, so the total never shrinks on the way down. A broken chain has no total.
8. A total is rounded up to three figures, and so is the ± in a reading's own unit. For that, a value of over 18 figures is first rounded up to 18.

### Drift

9. A finding of drift puts its instrument in doubt from its last good check until its next good check. The days of the last good check and of the finding are both in doubt. A check on the day of the finding counts as the recalibration, and clears the days after it.
10. From the day of a finding on, a use is also in doubt whenever its certificate dates from before that day, even past the next good check.
11. A finding lists every reading whose chain has a use that it puts in doubt, even if the reading is Broken. So a gauge that was checked against a doubtful instrument is in doubt for as long as that certificate is used. Doubt never changes a chain or its uncertainty.
12. A check is good if its own chain is neither broken nor in doubt, and doesn't pass through the instrument being checked. One that isn't good is still a certificate. One drift can thus push another's last good check further back, and the page names the checks that it passed over.
13. A check that's ticked as out of tolerance is also a finding, on its own day. That finding is changed only by changing the check, and one that's entered separately stays separate. The certificate serves as usual, so it can be a good check.

### Extensions

14. An extension keeps a certificate in force from **Granted on** through **Extended through**, for readings and for checking others, and rules 1, 2 and 10 still apply. It covers no day before it was granted, so a late one leaves a gap, which its form names. If it was granted in time and only entered late, give the day it was granted.
15. Granted on starts as today, and can't be before the check. Extended through must be after the certificate's own last day, and can't be before Granted on. The **Reason** can't be blank.
16. An extension isn't a check. It never changes its certificate's day or uncertainty, and never begins or ends a drift's doubt. But extending a better instrument can make a check against it good, which can take readings out of doubt.
17. The timeline and the slider follow an extension, and the charts dot the stretch that it adds. What's due follows it from the day it's granted. The instrument's sheet shows its dates and reason beside the certificate's own last day, and so does each hop that needs it, and no other.
18. A certificate has at most one extension, which can be corrected, and is saved, backed up and undone like any record. Removing it leaves every chain, uncertainty and standing as if it had never been entered. Correcting the check keeps it, and is refused if the dates would no longer fit. Deleting the check deletes both.

### Tags and forms

19. Wherever an instrument is named, the case of its tag doesn't matter. So a spreadsheet's cell that differs from a tag only in case isn't a new tag.
20. A new or changed tag is refused, in the form and in an import, if it differs from another only in case, in the kind of dash or space, or by invisible characters. Such tags are *twins*, and the reason names the other and says how they differ. A minus sign is a dash, a tab or a line break is a space, and a soft hyphen or a control character is invisible.
21. A tag or a reading's name can't be blank, and a value is a number. A check can't expire before it's made, or be against its own instrument. An instrument can't be deleted while a record names it.
22. A year before 1000 is refused. A date in the future gets a remark unless it's a last day, but is accepted. Today is the date where the reader is, and changes within a minute of midnight.
23. "Valid for" ends on the day before the same date, or before the month's last day if it has no such date. So six months from August 31, 2026 run through February 27.

### Saving

24. Undo (Ctrl+Z) goes back up to 100 changes, until the page is reloaded or another tab saves something.
25. A correction is refused if another tab has changed or deleted the record since its form opened, or changed a tag that it names.
26. If the browser's storage is full, changes stay on the page, under a warning that offers to download them. Once there's room, the next change saves them all. But if another tab has saved meanwhile, its records are kept, and these can only be downloaded.
27. The browser asks before the page is closed or reloaded with unsaved changes or an open form. Escape asks before it discards what's in a form.
28. Saved records and backups are refused if they repeat an id or a tag, name a missing instrument, or have a record that breaks rule 6, 15 or 21. A backup is also refused for a misspelled or repeated field. If the saved records can't be read, **Records** offers their text to be mended and opened as a backup, even after they've been replaced.
29. Older records and backups still open, with no check ticked and no extensions where they have none. They may have twins, or a year before 1000, which can be corrected. Either twin can be corrected while it keeps its tag, and a row that spells either tag goes to that instrument.

### Importing a spreadsheet

**Import a spreadsheet,** under Records or on the empty page, takes one CSV file in UTF-8, with commas or semicolons. It offers a sample of each kind of file, and these are their columns. Those in parentheses may be missing or blank.

- A file of checks has Instrument, Against, Checked on, Valid through, Uncertainty, (k), (Out of tolerance) and (Description).
- A file of readings has Reading, Instrument, Taken, Value, (Unit) and (Uncertainty).

30. The header tells the kind. Columns match by name, in any order or case. Other columns and empty rows are ignored, and a short row's missing cells are blank.
31. If a file of checks has no Out of tolerance column, any column with "tolerance" in its name, in any case, is a problem. So is one with "uncertainty" in its name, in a file of readings with no Uncertainty column.
32. Cells follow the forms' rules, and an imported record is traced and doubted just like a typed one. Against is a tag or "Reference standard", and a blank never makes a standard. Out of tolerance is yes or no. These words may be in any case. The apostrophe that a drift's download puts before a cell such as 007 is taken off again.
33. An uncertainty needs its % or ppm, and rule 6 applies to it as it's written. A check's is then divided by k, which is 1 or more (1 if blank), and rounded up to 0.001 ppm. A k is cut off after 18 figures. So no uncertainty is understated.
34. Between semicolons, a decimal comma is read as a point, so `1,200` is 1.2. There, a Value or an Uncertainty such as `1.200` is a problem, since its point may separate thousands. That's any number that, sign aside, is one to three digits not starting with 0, a point, and exactly three digits. In a k, or between commas, a point is always a decimal point.
35. Dates are like 2026-09-22, or have slashes or dots and end in a four-digit year. For those, you choose day first or month first for each file, even if only one order fits.
36. An unknown tag in a check's Instrument column makes an instrument, with the first Description that's given for it. Any row may name it, but none may bring in its twin. Other unknown tags are problems.
37. Whatever could be read in two ways is a problem. That's a column that's named twice, a header with all the columns of both kinds, a row with something past the header's last column, or "Reference standard" under Against when another instrument has that tag.
38. A row is skipped if the same check or reading is in the records or an earlier row. So importing a file a second time adds nothing, and the order of its rows never changes a chain, an uncertainty or a standing. An import never alters an existing record.
39. Checks are the same if all but the Description and any extension is, after dividing by k. Valid through is the certificate's own last day, since no column holds an extension. Any other check that shares its instrument and day with a record or an earlier row is a problem.
40. Readings are the same if their name, instrument, day, value, unit and uncertainty are. Values are compared as numbers, and case counts in a name or a unit. A blank uncertainty means 0, but if the file has no such column, uncertainties aren't compared.
41. One problem stops the whole file. Once any order of dates has been chosen, each is listed with its column, its reason and its row as a spreadsheet numbers it. A row with a bad cell isn't compared with others until it's mended. If a file isn't UTF-8, has a stray quote or is of neither kind, that's the only problem listed.
42. The preview names new instruments and ignored columns, and counts new checks, new findings, skipped rows, and new readings by standing. It remarks on dates in the future, and on adding to the example. It lists each existing reading whose standing would change, or either figure of its uncertainty.
43. An import does exactly what its preview said, or nothing at all. Nothing is saved until the preview is confirmed, and it's redone if another tab saves meanwhile. The import is one change, both for Undo and when storage is full.

## Limits

**Doubt can be missed.**

- A drift's list follows a chain only up to its break. In the example above, "Kicker fringe field" is Broken and isn't listed, since its chain breaks at HP-9, below the drift.
- A check on the day of a finding clears the days after it even if the check came first, as when a gauge passes in the morning and is dropped in the afternoon.
- Two instruments' checks may each lean on the other's past. Say that Z is checked against X, then X against Y, then Y against Z, and both X and Y are later found to have drifted. Neither of their checks passes through its own instrument, so both count as good.

**An extension can mislead.**

- A second grant overwrites the first. Keeping the old Granted on backdates it, and giving the new day uncovers the days of the first.
- An extension can bring back a certificate after a newer, worse one has run out. The form doesn't warn of that, and the hops don't mention the newer check.

**An import can't tell what you meant.**

- If you correct an imported check's day and import the old file again, the wrong check comes back as a new one. The preview does list the readings that this would change.
- A reading that's corrected in the file comes in beside the old one, which has to be deleted by hand.
- Two readings that differ only in an ignored column, such as Time, come in as one. The preview counts the skipped row, but doesn't say which it is.
- A column such as "Pass/Fail" is ignored like any other, so its failed checks come in as passes.

**Some things look right and aren't.**

- A tag with two spaces in a row differs from one with one space, though the page shows them alike. The number of dashes counts too, and a look-alike letter from another alphabet makes a different tag.
- Relative, independent uncertainties don't suit correlated errors, or a scale whose zero is arbitrary. A reading of 0.0 °C shows ± 0 °C, with no warning.
- In a backup that's written by hand, a check with no `against` makes a reference standard, with no warning.

**The browser has limits of its own.**

- Stet's pages are experimental, and this one has only been tried in Chromium. A phone may not ask before a reload.
- Two tabs' changes are never merged, so of two saves within about 5 ms, one can be lost with no warning.
- A tab that's still running a version of the page that has no extensions can't save over a newer version's records, and its warning blames full storage.
- About 2,000 instruments, 22,000 checks and 5,000 readings nearly fill the storage.

**Large records are slow and crowded.**

- With 300 instruments, 2,500 checks and 5,000 readings, a screen or an import takes up to about two seconds. A screen can take around ten seconds with 2,000 instruments, with ten gauges checked daily for five years, or with one chain of a thousand hops.
- Beyond 20 lanes, a drift's chart and the Instruments timeline leave out the lines between instruments.

## What's proved

These hold for any records. They're proved of the functions that work out the answers, in the files named below. That the page calls the right one, and draws or stores its answer, is only tested. The proofs don't rule out a panic, which is an error that stops a step before it has an answer.

- **Chains** (chain.stet, index.stet) follow rules 1 to 4, with no hop skipped or repeated, and tracing always ends. A certificate is called missing only if the instrument had never been checked, and one that's called expired is the last that ran out, with the last day that it was really in force. Entering, correcting or deleting later checks never changes a reading's hops. The index that the screens use gives those very chains, and searches for the certificate in force only at the first hop.
- **Uncertainty** (uncertainty.stet, audit.stet, rounding.stet, figures.stet, outcome.stet) follows rule 7 at every hop and at the reading. A total in % or ppm is rounded up to three figures and no further, so it's never understated and never shrinks. Both of a reading's figures are made from the total that counts its own uncertainty. Turning that into the ± in its own unit is only tested.
- **Doubt** (doubt.stet, audit.stet, lab.stet) follows rules 5 and 9 to 12, and the findings are exactly those that were entered, and one for each ticked check.
  - Doubt and good checks depend on each other, but there's just one answer, and working it out always ends.
  - A finding lists each of its readings once, and its count is that list's size. Counting traces each reading at most once.
  - Entering a finding or ticking a check never takes a reading out of doubt or off a list. The order of the findings doesn't matter.
  - No reading is Traceable if its chain uses an instrument whose next check found it out of tolerance, or one that was found to have drifted after its certificate's day and by the day it was used.
  - No reading is Traceable unless, between each use in its chain and each finding on that instrument, there's a check whose chain doesn't pass through that instrument.
- **Extensions** (records.stet, chain.stet, entries.stet, lab.stet) add just the days of rule 14, so no chain rests on one that was granted after its reading. All of the above holds with them too.
  - A hop names an extension exactly when it needs it.
  - The form accepts exactly the dates and reasons of rule 15, and changes nothing else about the check. Removing an extension changes nothing else either, and saving one and then removing it leaves the very same records.
  - Correcting a check keeps the extension that its form was given. Giving the form the right one, and refusing just the dates that don't fit, are only tested.
- **The records** (lab.stet) never name a missing instrument, and never repeat an id or a tag.
  - No save or import makes a new twin. Which tags look alike, and the reason that's given, are only tested.
  - A change is refused only for a missing instrument, a tag that's taken or is a twin, an instrument that's in use or a record that isn't as the caller last saw it, and then it changes nothing. So a correction never brings back a deleted record. That a form names the version that it opened with, and notices a changed tag, is only tested.
  - A correction keeps its place, a new record goes last, and the others stay as they were. Saving or deleting a check changes no chain's hops, unless its certificate covers one of that chain's uses, or did before.
  - The records read back from their saved text or a backup just as they were, and a backup with a misspelled or repeated field is refused. This takes the browser's JSON parser on trust.
- **An import** (repeats.stet, preview.stet, lab.stet, uncertainty.stet, cells.stet) is proved in parts, and the steps that join them are only tested.
  - Once the rows have been read, they're skipped, refused or added as rules 38 to 40 say, and no instrument gets a second check on one day. Once they're in, the same rows add nothing. Their order decides only the readings' order, and which spelling of a repeated value is kept. Comparing values as numbers is only tested, and so is a file with no Uncertainty column.
  - Confirming a preview adds exactly its new records. It's refused, and changes nothing, exactly when the records aren't those that it was made from.
  - The preview's standings for new readings, and its count of new findings, are those that the records will then have. It lists an existing reading exactly when its standing or a figure would change, so none stops being Traceable without a word.
  - Dividing by k rounds up to 0.001 ppm and no further. No cell is read as a date before the year 1000, and until an order is chosen, only dates like 2026-09-22 are accepted.

Some rules are checked as the page runs. A record's own limits, in rules 6, 15 and 21, are checked whenever it's entered or read back. Before each preview, an import's new records are checked for repeated ids, twins and missing instruments.

## What's only tested

- Everything that the page draws is tested by reading back figures and positions, and comparing them with answers worked out by hand. That includes the example above, what's due, the days that are dotted, and the reasons that a sheet gives for doubt, such as the checks that it passed over.
- Reading the other forms is tested, as are the choice between % and ppm, and today's date in zones behind and ahead of UTC. The ± in a reading's own unit is compared with rounding by hand.
- Reading a spreadsheet is tested: its header, cells, tags, ids and problems. Generated files are compared with typing their rows into the forms, and are imported again and in other orders. None of the tests' files was written by Excel.
- Storage, backups, Undo, older records, two tabs at once and the questions before work is left are all tested, also with storage that's full or damaged.
- test/quick_submit.py sees that Save stores even a keystroke that hasn't been drawn yet.
- test/large_import.py fails if a step takes five seconds with 300 instruments, 2,500 checks and 5,000 readings. test/long_chains.py has two instruments checked against each other every day, and fails if Drift takes five seconds with one year of checks, or fifteen with three.

## The code

    stet test --scripts    # runs the tests, which need Chromium and Python 3.10 or later
    stet prove             # proves the claims

The code is in site/src.

- **rules/** has the rules and their claims, with no vars or views. The lemmas that only serve a proof are in rules/proofs/. To get a chain, call `Audit.chain`, or `Audit.assess` to get its standing and uncertainty too. `trace_up` is the slow definition, for claims and for rules that have no Audit, and `Index.trace` is the fast form that an Audit calls.
- **spreadsheet/** takes a file through its lines, header, sheet and rows to a preview, also with no vars or views.
- **views/** has the views, each beside its styles.
- logbook.stet, editor.stet and importer.stet hold the state. timeline.stet, entries.stet, figures.stet and outcome.stet are plain functions for the charts, the forms, numbers and a reading's result.
- A file's tests are beside it, under its name. Tests that follow one subject through several files are named for that subject, as views/extensions.tests is. What they share is in **helpers/**.

Some things are written twice on purpose, so that one checks the other. Keep `trace_up` apart from `Index.trace`, each spec function such as `Lab.accepts` from its code, and the forms from the import.

The page uses Stet's look, data_table, undo, dialog, toasts, tabs, menus, tooltips, shortcuts, combobox, uploads and icons. It leaves tree_view, since an instrument's parent changes with the date. It leaves zoomable, which would magnify the chart's labels and fight the slider, and panes, since the list needs only one width.
