.row-buttons { display: inline-flex; gap: 0.2rem; }
.row-buttons button { margin: 0; }

/* A long list's columns are equally wide, and cut off what doesn't fit. These fit their text. */
.samples :global(table) { table-layout: auto; min-width: 0 !important; }
.samples :global(th button) { height: auto; text-align: inherit; }
.samples :global(:is(th, th *)) { white-space: normal; }
.samples :global(td.wrap) { min-width: 6.5rem; white-space: normal; overflow-wrap: anywhere; }
.samples .named { min-width: 8rem; }
