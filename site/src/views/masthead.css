header {
  display: flex;
  flex-wrap: wrap;
  align-items: center;
  justify-content: space-between;
  gap: 0.3rem 1rem;
}
hgroup { display: flex; flex-wrap: wrap; align-items: baseline; gap: 0.1rem 1rem; min-width: 0; }
hgroup > * { margin: 0; }
.eyebrow { width: 100%; }
h1 { overflow-wrap: anywhere; }
.buttons { display: flex; gap: 0.2rem; }
.tray-number { color: var(--muted-foreground); font-weight: 400; }
