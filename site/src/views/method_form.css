section { --gap: 0.8rem; }
.count { grid-template-columns: 1fr 4.2rem; align-items: center; }
.count input { text-align: end; }
.standards { display: grid; grid-template-columns: repeat(2, minmax(0, 1fr)); gap: 0.6rem 1rem; }
input { width: 100%; min-width: 0; }
