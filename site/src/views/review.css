.review { display: grid; grid-template-columns: minmax(0, 1fr); gap: 2.5rem; align-items: start; }
.overview { width: 100%; max-width: 32rem; margin-inline: auto; gap: 1.5rem; }

@media screen and (width >= 60rem) {
  .review { grid-template-columns: minmax(0, 2fr) minmax(0, 3fr); }
  .overview { position: sticky; top: 1rem; }
}

.marked { position: relative; display: grid; border-radius: 50%; }
.good { --mark: "✓"; --mark-color: #23794f; }
.failed { --mark: "✕"; --mark-color: #c62a20; }
.lost { --mark: "–"; --mark-color: #5f5a53; }
.doubtful { --mark: "?"; --mark-color: #c62a20; }
.failed, .doubtful { background: #e0453655; box-shadow: 0 0 1.5cqw 1.2cqw #e0453688; }

.chooser { display: flex; flex-flow: row; align-items: center; gap: 0.6rem; white-space: nowrap; }
.chooser select { width: auto; margin: 0; }
.reasons { display: block; margin-top: 0.2rem; }
.segmented button { min-width: 4.4rem; }
.mark-passed[aria-pressed="true"] { background: #23794f; color: #fff; }
.mark-failed[aria-pressed="true"] { background: #c62a20; color: #fff; }
.mark-lost[aria-pressed="true"] { background: #5f5a53; color: #fff; }

/* The three marks have to fit a phone, and the narrowest column beside the tray. */
@media screen and (width < 40rem), screen and (60rem <= width < 64rem) {
  .segmented button { flex: none; min-width: 0; padding-inline: 0.45rem; font-size: 0.75rem; }
}

@media print {
  .overview { max-width: 20rem; }
  .segmented [aria-pressed="false"] { display: none; }
  .segmented button { print-color-adjust: exact; }
}
