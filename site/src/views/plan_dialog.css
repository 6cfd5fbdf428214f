.plans { width: 68rem; max-width: calc(100vw - 1.5rem); }
.choices {
  display: grid;
  grid-template-columns: repeat(auto-fit, minmax(min(16rem, 100%), 1fr));
  gap: 2rem;
  margin-block: 0.6rem;
}
.choice { display: flex; flex-direction: column; gap: 0.6rem; text-align: center; }
.choice h3 { margin: 0 0 -0.4rem; font: 600 1.15rem var(--font-heading); }
.makeup { margin: 0.4rem 0 0; }
.no-plan { margin: auto; padding: 2rem 1rem; }
.left-out { max-height: 7.5rem; margin: 0; overflow-y: auto; font-size: 0.85rem; text-align: start; }
