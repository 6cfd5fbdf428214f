.fields { display: grid; grid-template-columns: repeat(2, minmax(0, 1fr)); gap: 1rem; }
.name { grid-column: 1 / -1; }
input, select { width: 100%; }
.hint { margin-top: -0.6rem; }
.used { grid-column: 2; }
