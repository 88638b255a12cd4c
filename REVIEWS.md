# Reviews

## January 8, 2027, of commit 2c27ebb

**No bug was found.**

### What was tried

All of it was on the built page, in Chromium.

- **A separate model,** on 90 random laboratories with ties, circles, drifts, and early and late extensions. The page agreed on 900 readings' standings and uncertainties, which hops name an extension, each day of their sliders, 202 lists of readings in doubt, and what's due.
- **Extensions:** the ticket's cases 1 and 3, the edges of the form's dates, typing by real keys, a double click on Remove at five widths, and a long reason on a phone.
- **Saved work:** undoing a deletion and a replacement, eight damaged backups, saved text that's cut short, full storage, and a form whose check another tab corrects. A tab that's still on the build from before extensions can't save, so it erases none, though its warning blames full storage.
- **Some 40 odd spreadsheets:** extreme numbers and years, stray quotes, a header or a row twice, and a drift's download with names that look like formulas, imported again.
- **Size:** 2,000 instruments, 22,000 checks and 5,000 readings, which nearly fill the storage. The Instruments screen took 8 to 10 s, and no other step took over 3.3 s. With 1,000 instruments it took 2 s.

### For the owner to decide

Each of these was seen, and follows README.md, but could hurt a user. The worst come first. They start from the example, unless they say otherwise.

1. **A thousands separator is read as a decimal point.** In a file with semicolons, where one row's uncertainty is `2,5 ppm`, another's `1.200 ppm` comes in as 1.2 ppm. That's a thousand times too small if it meant 1,200. A value of `5.400` is read the same way, and the preview says nothing. Should a point be a problem in a file that has decimal commas?
2. **Extending a second time backdates the approval.** Extend HP-9 through January 31, 2026, granted on January 5. A year later, edit that to end on June 30, 2027. Granted on keeps its old day, so "Kicker fringe field", of March 17, 2026, becomes Traceable, and its hop says "Extended on Jan 5, 2026 through Jun 30, 2027". Giving the true day would instead uncover the days of the first extension. Should a certificate be able to have several?
3. **An extension can bring back a certificate that a worse check replaced.** Give HP-9 a check of October 1, 2025 that adds 500 ppm, valid through December 31. Extend its older certificate through March 31, 2026, granted on September 1, 2025. "Kicker fringe field" is Traceable at ± 80.2 ppm, and its hops don't mention the newer check. The form gives no warning if that check is there already. Should a newer check end an extension for good?
4. **A check on the day of a finding clears it, even if the check came first.** Check HP-9 on March 1, 2026, without ticking the box, and report a drift that day, as when it passes in the morning and is dropped in the afternoon. "Kicker fringe field" is Traceable. Should the form ask which came first?
5. **Of two tabs that save in the same millisecond, one's change is lost with no warning.** That happened in 8 of 8 timed tries, though one person could hardly do it.
6. **A late extension leaves the days before it Broken.** This is README.md's open question. Granted on March 18, 2026, HP-9's extension misses "Kicker fringe field" by a day. The form warns of that, and the hop explains it.
7. **A drift's list stops at a chain's break.** Report a drift of NMR-3 on February 1, 2025. "Kicker fringe field" isn't listed, since HP-9's certificate had expired, although that certificate came from NMR-3 while it was in doubt. The reading is marked Broken, but someone who works from the downloaded list won't see it.
8. **Importing the old register again brings back a check whose day was corrected.** Import a check of HP-9 on January 10, 2026, correct it to October 1, and import the file again. The wrong check comes in as new, and "Kicker fringe field" turns Traceable. The preview does list that change.
9. **An uncertainty in °C can mislead.** A reading of 0.0 °C shows "± 0 °C". README.md says that relative uncertainties don't suit such a scale, but the page doesn't.

Two instruments' checks that each lean on the other's past still leave a reading Traceable, which the owner has already accepted.

### For whoever changes it next

- Three slips, planted in a scratch copy, left all 155 claims proved: flipping an imported check's Out of tolerance, passing over some clashing rows, and leaving a reading's own uncertainty out of the preview. Tests caught the first two. **None of the 248 tests caught the third.** The committed code gave the right figures there.
- If a script drives the page with no real input at all, opening a backup over one's own records is declined with "This page changed before you could answer". After one real click it works, even with 45 s spent in the file chooser.
