.workbench {
  display: grid;
  grid-template-columns: 16.5rem minmax(0, 1fr) 21rem;
  gap: 2rem;
  align-items: start;
}

@media (width < 70rem) {
  .workbench { grid-template-columns: repeat(2, minmax(0, 1fr)); gap: 1.5rem; }
  .middle { grid-column: 1 / -1; order: -1; }
}

@media (width < 40rem) { .workbench { grid-template-columns: minmax(0, 1fr); } }
