.plans { width: 68rem; max-width: calc(100vw - 1.5rem); padding-bottom: 0; }
.choices {
  display: grid;
  grid-template-columns: repeat(auto-fit, minmax(min(16rem, 100%), 1fr));
  gap: 2rem;
  margin-block: 0.6rem;
}
.choice { display: flex; flex-direction: column; gap: 0.6rem; text-align: center; }
.choice h3 { margin: 0 0 -0.4rem; font: 600 1.15rem var(--font-heading); }
.choice .hint { min-height: 2lh; }
.makeup { margin: 0.4rem 0 0; }
.no-plan { margin: 0 auto; padding: 2rem 1rem; }
.left-out { margin: 0; font-size: 0.85rem; text-align: start; }

/* Cancel has the focus, which would otherwise scroll a long list's plan out of view. */
footer { position: sticky; bottom: 0; margin-top: 0; padding-block: 0.7rem; background: inherit; }
