.held {
  --vial: 3rem;
  position: fixed;
  z-index: 10;
  translate: -50% -60%;
  filter: drop-shadow(0 8px 6px #0005);
  pointer-events: none;
}
