# Reviews

## 2027-01-08, at ac07bc0

I found one small bug. I saw no wrong flag or verdict, lost reading or portion used twice.

**Tried,** mostly on the built page in Chromium:

- Lost standards and blanks beside gaps, failures and the edge of the count, and on an earlier tray of another size.
- Numbers such as "1.5" and "90 min", names that look like formulas or HTML, and files that were empty, cut short, doubled, from a later version or had an entry twice.
- Double clicks on dialogs at six screen sizes, dragging, the keys, Undo on every stage, replacing a job and getting it back, two tabs, full storage and random presses.
- Printing the map, the results and the report for 72 positions and 150 samples. With 1,000 samples, the slowest step was "Suggest a plan", at 3 seconds.
- "Fill the tray" on 24,000 generated shelves, and "Reorder" against a full search on 4,500 small ones.

Trays below are listed from position 1, with `o` for a blank. Unless an item says otherwise, a vial takes 20 minutes, the count is 3, the lab's number of blanks is 1, and a sample is ordinary and needs standard A.

### Bug

**1. A new sample is saved into a job that another tab opened, with no notice.**

- Input: open the job "Altarpiece" in two tabs. In the first, choose "Add a sample" and type the name "Mine". In the second, open the file of another job, "Other", whose tray hasn't been run, and choose "Replace". Go back to the first, and press "Save sample".
- Right answer: "Other" is unchanged, and she's told why. README.md says "If another tab has changed what a dialog was about, … her change isn't made and she's told so."
- What it did: the form closed with no message, and "Mine" became S2 of "Other". So one painting's sample is listed in another's job.

### For the owner to decide

Each of these was seen. None is counted as a bug, since it may be what you want.

1. **Should a sample be Due while one unread standard could still clear it?** Run `A S1 A A`, where S1 has two portions. Pass 1, fail 4 and leave 3 unread. S1 is In doubt, and on the next tray "Fill the tray" loads its last portion, with no warning on the map. Passing 3 instead makes S1 Trusted, so that portion may be spent for nothing. "Plan the rerun" does wait for the reading.
2. **Should these two lost readings cost a rerun?** Both are In doubt, as README.md says. In `A S1 A o o A`, 3 is lost and 6 passes, but is one vial beyond the count. In `o o A S1 A`, S1 is faint, 2 is lost and 1 is clean, and no sample ran before S1.
3. **Should a tray that hasn't been run show verdicts?** On the untouched example, Results says "5 in doubt" and "3 waiting", and the map's CSV gives S1 the result "Waiting" and S2 "In doubt". The report calls both Loaded, with no result, and README.md says that only a tray that has been run gives results. Someone who has just the CSV could think that the paint was measured.
4. **Should a rerun take a sample that's late in any layout?** Run `A S1 A`, where S1 has two portions and keeps for 10 minutes, and pass both standards. Results says "Can be measured again: S1", and the rerun loads its last portion in the same layout. That's flagged, but can only end in doubt again. "Fill the tray" leaves such a sample out.
5. **Is the quick search still good enough on a tight tray?** It missed a better layout in under 1% of the generated cases, and README.md allows for that.
   - "Reorder" can leave a sample late. Take 9 positions and a count of 2. S1 and S2 need B, S2 keeps for 20 minutes, and S3 is faint. It offers a plan with S2 late, though `B S2 S1 B o A S3 A` has no flag, and "Fill the tray" finds it.
   - "Fill the tray" can leave out a sample that fits. Take 11 positions, a count of 2 and 2 blanks. S1 is strong and keeps for 20 minutes, S3 keeps for 100, S2, S4 and S6 are faint, and S6 keeps for 120. It gives `A S1 S3 A o o A S2 S4 A`, and leaves S5 for later, though loading S5 at 6 raises no flag.
