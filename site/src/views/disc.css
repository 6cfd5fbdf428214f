.disc {
  position: relative;
  container-type: inline-size;
  width: 100%;
  aspect-ratio: 1;
  border-radius: 50%;
  background: conic-gradient(
    from 20deg, var(--plate), var(--sheen), var(--plate), var(--sheen), var(--plate)
  );
  box-shadow: 0 1px 2px #0003, 0 18px 40px -14px #3a281466;
  user-select: none;
}

svg { position: absolute; inset: 0; width: 100%; height: 100%; }
.plate { fill: none; stroke: var(--brass); stroke-width: 0.6; }
.groove { fill: var(--card); stroke: var(--hole); stroke-width: 0.4; }
.residue { fill: none; opacity: 0.33; }

text {
  fill: var(--muted-foreground);
  font-size: 2.3px;
  font-weight: 600;
  text-anchor: middle;
  dominant-baseline: central;
}

.hub {
  position: absolute;
  inset: 29%;
  display: flex;
  flex-direction: column;
  align-items: center;
  justify-content: center;
  gap: 1cqw;
  font-size: max(2.4cqw, 0.7rem);
  line-height: 1.3;
  text-align: center;
  overflow: hidden;
  overflow-wrap: anywhere;
}
.hub :global(strong) { font: 600 max(4.2cqw, 0.9rem) / 1.15 var(--font-heading); }

.seat { position: absolute; display: grid; translate: -50% -50%; }

@container (width < 26rem) { text { font-size: 2.9px; } }
@media print { .disc { background: none; box-shadow: none; } }
