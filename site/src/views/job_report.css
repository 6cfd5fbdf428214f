.report { --vial: 1.7rem; max-width: 64rem; margin-inline: auto; }
.stats { grid-template-columns: repeat(auto-fit, minmax(6.5rem, 1fr)); }
.finding { margin: 0.15rem 0; }
