.row-buttons { display: inline-flex; gap: 0.2rem; }
.row-buttons button { margin: 0; }
