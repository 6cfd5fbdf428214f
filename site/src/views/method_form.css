section { --gap: 0.8rem; }
.count { display: flex; flex-flow: row; align-items: center; justify-content: space-between; }
.count input { flex: none; width: 4.2rem; margin: 0; text-align: end; }
.standards { display: grid; grid-template-columns: repeat(2, minmax(0, 1fr)); gap: 0.6rem 1rem; }
input { width: 100%; min-width: 0; }
