.actions, .paper { max-width: 54rem; margin-inline: auto; }
.actions { display: flex; justify-content: end; gap: 0.5rem; margin-bottom: 1rem; }
.top {
  display: grid;
  grid-template-columns: repeat(auto-fit, minmax(min(16rem, 100%), 1fr));
  gap: 2rem;
  align-items: center;
  margin-bottom: 1rem;
}
.summary p { margin: 0 0 0.6rem; }
.repeated { font-weight: 600; }
.signatures { display: flex; gap: 1rem; margin-top: 3rem; font-size: 0.75rem; }
.signatures span { flex: 1; border-top: 1px solid; }
.tick { display: block; width: 1rem; height: 1rem; border: 1.5px solid; border-radius: 2px; }

@media screen {
  .top { margin-bottom: 2.2rem; }
  .paper :global(:is(table, tr, th, td)) { background: var(--card); }
  .paper {
    padding: clamp(1rem, 4vw, 2.5rem);
    background: var(--card);
    box-shadow: 0 1px 2px #0002, 0 10px 30px -10px #0003;
  }
}

/* The boxes are for a pen, so a phone can do without their column. */
@media screen and (width < 40rem) {
  .paper :global(tr > :last-child:not(:first-child)) { display: none; }
}
