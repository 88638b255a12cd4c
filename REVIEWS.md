# Reviews

## January 8, 2027, of commit 2c27ebb

**No bug was found.**

### What was tried

All of it was on the built page, in Chromium.

- **A separate model,** on 90 random laboratories with ties, circles, drifts, and early and late extensions. The page agreed on 900 readings' standings and uncertainties, which hops name an extension, each day of their sliders, 202 lists of readings in doubt, and what's due.
- **Extensions:** the ticket's cases 1 and 3, the edges of the form's dates, typing by real keys, a double click on Remove at five widths, and a long reason on a phone.
- **Saved work:** undoing a deletion and a replacement, eight damaged backups, saved text that's cut short, full storage, and a form whose check another tab corrects. A tab that's still on the build from before extensions can't save, so it erases none, though its warning blames full storage.
- **Some 40 odd spreadsheets:** extreme numbers and years, stray quotes, a header or a row twice, and a drift's download with names that look like formulas, imported again.
- **Size:** 2,000 instruments, 22,000 checks and 5,000 readings, which nearly fill the storage. The Instruments screen took 8 to 10 s, and no other step took over 3.3 s. With 1,000 instruments it took 2 s.

### For the owner to decide

Each of these was seen, and follows README.md, but could hurt a user. The worst come first. They start from the example, unless they say otherwise.

1. **A thousands separator is read as a decimal point.** In a file with semicolons, where one row's uncertainty is `2,5 ppm`, another's `1.200 ppm` comes in as 1.2 ppm. That's a thousand times too small if it meant 1,200. A value of `5.400` is read the same way, and the preview says nothing. Should a point be a problem in a file that has decimal commas?
2. **Extending a second time backdates the approval.** Extend HP-9 through January 31, 2026, granted on January 5. A year later, edit that to end on June 30, 2027. Granted on keeps its old day, so "Kicker fringe field", of March 17, 2026, becomes Traceable, and its hop says "Extended on Jan 5, 2026 through Jun 30, 2027". Giving the true day would instead uncover the days of the first extension. Should a certificate be able to have several?
3. **An extension can bring back a certificate that a worse check replaced.** Give HP-9 a check of October 1, 2025 that adds 500 ppm, valid through December 31. Extend its older certificate through March 31, 2026, granted on September 1, 2025. "Kicker fringe field" is Traceable at ± 80.2 ppm, and its hops don't mention the newer check. The form gives no warning if that check is there already. Should a newer check end an extension for good?
4. **A check on the day of a finding clears it, even if the check came first.** Check HP-9 on March 1, 2026, without ticking the box, and report a drift that day, as when it passes in the morning and is dropped in the afternoon. "Kicker fringe field" is Traceable. Should the form ask which came first?
5. **Of two tabs that save in the same millisecond, one's change is lost with no warning.** That happened in 8 of 8 timed tries, though one person could hardly do it.
6. **A late extension leaves the days before it Broken.** This is README.md's open question. Granted on March 18, 2026, HP-9's extension misses "Kicker fringe field" by a day. The form warns of that, and the hop explains it.
7. **A drift's list stops at a chain's break.** Report a drift of NMR-3 on February 1, 2025. "Kicker fringe field" isn't listed, since HP-9's certificate had expired, although that certificate came from NMR-3 while it was in doubt. The reading is marked Broken, but someone who works from the downloaded list won't see it.
8. **Importing the old register again brings back a check whose day was corrected.** Import a check of HP-9 on January 10, 2026, correct it to October 1, and import the file again. The wrong check comes in as new, and "Kicker fringe field" turns Traceable. The preview does list that change.
9. **An uncertainty in °C can mislead.** A reading of 0.0 °C shows "± 0 °C". README.md says that relative uncertainties don't suit such a scale, but the page doesn't.

Two instruments' checks that each lean on the other's past still leave a reading Traceable, which the owner has already accepted.

### For whoever changes it next

- Three slips, planted in a scratch copy, left all 155 claims proved: flipping an imported check's Out of tolerance, passing over some clashing rows, and leaving a reading's own uncertainty out of the preview. Tests caught the first two. **None of the 248 tests caught the third.** The committed code gave the right figures there.
- If a script drives the page with no real input at all, opening a backup over one's own records is declined with "This page changed before you could answer". After one real click it works, even with 45 s spent in the file chooser.

## January 8, 2027, a second review, of commit 3a6cbe0

**Two bugs were found.** Both need unusual input.

### Bugs, worst first

1. **The Drift screen freezes for minutes if two instruments are checked against each other in turn.**
   - **Input.** Start empty, and import 1,095 checks, each adding 1 ppm. On January 1 of 2024, 2025 and 2026, A is certified as a reference standard, valid through January 31 of the next year. On each of the next 364 days there's one check, valid for 30 more days: B against A, then A against B, and so on. Import one reading for each of those days, from the instrument just checked, which makes 1,092. Then report a drift of A on January 5, 2027.
   - **The right answer** is the list of 364 readings in doubt, within seconds. README.md allows such checks (rule 7), and gives about a second for this screen with more records than these.
   - **What it did.** Save froze the page for 160 s, and going back to Drift froze it for another 142 s. The list's count was right. Readings took 10 s, and Instruments 4 s.
   - **Other sizes.** With 2026 alone, which is 365 checks, Save took 68 s. With weekly checks for ten years, it took 1 s if A was certified every year. If A was certified only at the start, with 2,000 readings and ten ticked checks, Drift took 224 s. These three ran beside another browser.
2. **An import accepts a year that the forms refuse, so a failed check can put nothing in doubt.**
   - **Input.** Import this into the example. `3/1/0026`, with the month first, gets the same preview.

         Instrument,Against,Checked on,Valid through,Uncertainty,Out of tolerance
         NMR-3,RB-1,0026-03-01,2027-02-28,5 ppm,yes

   - **The right answer** is a problem at row 2, under Checked on. README.md says that cells follow the forms' rules, and Add check refuses that date with "Enter the year in full."
   - **What it did.** The preview had no remark on the date, and said "No existing reading would change." Drift then showed "Found by a check on Mar 1, 26", which reads as 2026, and "0 in doubt". With the year 2026, "Spectrometer field" and "Undulator peak field" are in doubt. Here both stay Traceable.

### What was tried

All of it was on the built page, in Chromium, with real keys and clicks for the most part. The first review's model, and its check of what's called proved, weren't repeated.

- **Stale screens.** After each of 180 random changes from another tab, the open screen's text and chart matched a fresh load's.
- **Keys and clicks:** Ctrl+Z in a form, a dialog and a search, Escape many times, Back with a form open, a double click on Delete and Save, Enter held on Delete, and deleting the only row of a table's last page. Nothing was lost or done twice.
- **Storage:** a browser killed 0.3 s after a save, storage that's blocked, and site data cleared under an open tab.
- **Odd input:** two-digit years, other spellings of numbers, half an emoji, look-alike tags and headers, and six languages and time zones.
- **Size, in other shapes.** Previews of 100,000 readings and of 60,000 problems took 2 s and 1 s. With ten gauges checked daily for five years, Instruments took 21 s, and a drift that reached 3,650 readings took 15 s.

### For the owner to decide

These follow README.md, and add to the nine above. Each was seen, starting from the example.

10. **A header that's nearly right is ignored.** Under `Out of tolerance?`, a failed check comes in as a pass, and the file with its header mended is then refused as a clash. Under `Uncertainty (%)`, a reading of NMR-3 with 2 % of its own shows ± 5.01 ppm. The preview names the ignored column, but just as it names a harmless one. Should it warn of a near match?
11. **A look-alike tag makes a second instrument.** Import a failed check of NMR-3 whose tag has a non-breaking hyphen or a zero-width space, as pasted text may. The finding goes to a new instrument, and the real one's readings stay Traceable. The preview says "1 new instrument: NMR‑3".
12. **Two real readings can come in as one.** Rows for 09:00 and 15:00 with the same name, instrument, day and value count as a repeat, since a Time column is ignored. The preview counts a skipped row, but doesn't say which.
13. **A backup that leaves out `against` makes standards, with no warning.** Take it off DCCT-R's checks and open the backup. "Dipole current at flat top" goes from Broken to Traceable. In a spreadsheet, a blank never makes a standard.
