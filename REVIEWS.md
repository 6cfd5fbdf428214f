# Reviews

The bugs below have been fixed, and the owner has settled the questions. README.md says what holds today.

## 2027-01-08, at ac07bc0

I found one small bug. I saw no wrong flag or verdict, lost reading or portion used twice.

**Tried,** mostly on the built page in Chromium:

- Lost standards and blanks beside gaps, failures and the edge of the count, and on an earlier tray of another size.
- Numbers such as "1.5" and "90 min", names that look like formulas or HTML, and files that were empty, cut short, doubled, from a later version or had an entry twice.
- Double clicks on dialogs at six screen sizes, dragging, the keys, Undo on every stage, replacing a job and getting it back, two tabs, full storage and random presses.
- Printing the map, the results and the report for 72 positions and 150 samples. With 1,000 samples, the slowest step was "Suggest a plan", at 3 seconds.
- "Fill the tray" on 24,000 generated shelves, and "Reorder" against a full search on 4,500 small ones.

Trays below are listed from position 1, with `o` for a blank. Unless an item says otherwise, a vial takes 20 minutes, the count is 3, the lab's number of blanks is 1, and a sample is ordinary and needs standard A.

### Bug

**1. A new sample is saved into a job that another tab opened, with no notice.**

- Input: open the job "Altarpiece" in two tabs. In the first, choose "Add a sample" and type the name "Mine". In the second, open the file of another job, "Other", whose tray hasn't been run, and choose "Replace". Go back to the first, and press "Save sample".
- Right answer: "Other" is unchanged, and she's told why. README.md says "If another tab has changed what a dialog was about, … her change isn't made and she's told so."
- What it did: the form closed with no message, and "Mine" became S2 of "Other". So one painting's sample is listed in another's job.

### For the owner to decide

Each of these was seen. None is counted as a bug, since it may be what you want.

1. **Should a sample be Due while one unread standard could still clear it?** Run `A S1 A A`, where S1 has two portions. Pass 1, fail 4 and leave 3 unread. S1 is In doubt, and on the next tray "Fill the tray" loads its last portion, with no warning on the map. Passing 3 instead makes S1 Trusted, so that portion may be spent for nothing. "Plan the rerun" does wait for the reading.
2. **Should these two lost readings cost a rerun?** Both are In doubt, as README.md says. In `A S1 A o o A`, 3 is lost and 6 passes, but is one vial beyond the count. In `o o A S1 A`, S1 is faint, 2 is lost and 1 is clean, and no sample ran before S1.
3. **Should a tray that hasn't been run show verdicts?** On the untouched example, Results says "5 in doubt" and "3 waiting", and the map's CSV gives S1 the result "Waiting" and S2 "In doubt". The report calls both Loaded, with no result, and README.md says that only a tray that has been run gives results. Someone who has just the CSV could think that the paint was measured.
4. **Should a rerun take a sample that's late in any layout?** Run `A S1 A`, where S1 has two portions and keeps for 10 minutes, and pass both standards. Results says "Can be measured again: S1", and the rerun loads its last portion in the same layout. That's flagged, but can only end in doubt again. "Fill the tray" leaves such a sample out.
5. **Is the quick search still good enough on a tight tray?** It missed a better layout in under 1% of the generated cases, and README.md allows for that.
   - "Reorder" can leave a sample late. Take 9 positions and a count of 2. S1 and S2 need B, S2 keeps for 20 minutes, and S3 is faint. It offers a plan with S2 late, though `B S2 S1 B o A S3 A` has no flag, and "Fill the tray" finds it.
   - "Fill the tray" can leave out a sample that fits. Take 11 positions, a count of 2 and 2 blanks. S1 is strong and keeps for 20 minutes, S3 keeps for 100, S2, S4 and S6 are faint, and S6 keeps for 120. It gives `A S1 S3 A o o A S2 S4 A`, and leaves S5 for later, though loading S5 at 6 raises no flag.

## 2027-01-08, second review, at 8a1bbbb

I found one small bug, much like the one above. I saw no wrong flag or verdict, lost reading or portion used twice.

**Tried,** on the built page in Chromium:

- About 12,000 random steps over 64 jobs of up to seven trays, against a separate model of README.md's rules. It checked the flags, the timeline's crosses, the shelf, the map, the verdicts, the report, each sample's stock, the plans' previews and each insertion's net count of flags. Nothing differed.
- Saved work and files made by three earlier builds, killing the browser just after a change, and blocked storage.
- Taps, swipes, long presses and dragging on a touch screen, double taps outside dialogs, and Enter held down on each button that asks first.
- Saving, Undo and New while a field was half edited, a bad time limit left in the sample's form, and numbers in a German browser.
- Printing in dark mode, scrolling a table of 400 samples, and a job of 600 samples on 38 trays, where no press took over a second.
- Odd characters in names and titles. A title of 80 Japanese characters gives no download on Linux, where 78 does. That looks like the system's limit on a file's name, so I haven't counted it.

Trays are written as in the review above, with the same defaults.

### Bug

**1. An open "Suggest a plan" changes a job that another tab opened, with no notice.**

- Input: open the job "Altarpiece", with one sample and an empty tray, in two tabs. In the first, choose "Suggest a plan". In the second, open the file of "Other", which has S1 to S3 and the tray `A S1 A`, not yet run, and choose "Replace". Go back to the first, and use the plan "Reorder".
- Right answer: "Other" is unchanged, and she's told why. README.md says "If another tab has changed what a dialog was about, … her change isn't made and she's told so."
- What it did: the tray of "Other" became `A S1 S2 S3 A`, with no message in either tab. The dialog had redrawn its previews for "Other", but it names no job, and "Also load…" was still ticked from "Altarpiece". Undo in the first tab is still offered.
- Within one job, a test in trays.tests wants the previews to follow another tab, so README.md's sentence says too much there.

### For the owner to decide

Each of these was seen. None is counted as a bug, since it may be what you want.

1. **Should "Portions" say that it means what's left?** S1 has three portions. Run `A S1 S1 A`, start the next tray and edit S1. The form says "Portions: 1", with no word about the two that were used. If she takes that for a slip and types 3, it's saved with no warning, and the report gives two results and three unused portions. README.md allows raising them by hand, but this is an easy way to count on paint that's gone.
2. **Should a strong sample's residue carry over to the next tray?** The lab needs 3 blanks, S1 is strong and S2 is faint. Run `A S1 A`, and start the next tray. "Fill the tray" gives `o A S2 A`, with nothing flagged. If the trays run back to back, S2 follows S1 after one blank, where one tray would need three.
3. **Should "Fill the tray" say that it takes out her own blanks and standards?** Load `o A S1 A A`, with S2 Due. Its description is just "Adds the Due samples that fit…", and it gives `A S1 S2 A`, though eight positions stay empty. The preview shows that, but the spare standard was what would have saved S1 from a lost reading.
4. **Should the map of a tray that has been run say so?** Run `A S1 A` with S1's only portion, and pass both standards. The map still says "Nothing is flagged. Prepare 1 sample vial, 2 standards, 0 blanks.", just as it did before the run. Someone who's handed it could set out to load that tray again.
5. **Should a removed sample's number be given out again?** With S1 and S2, remove S2 "Lake" and add "Woad". Woad is S2, so a vial or a printed map that's already labeled S2 now means other paint.
