.carousel {
  display: grid;
  gap: 0.9rem;
  width: 100%;
  max-width: clamp(28rem, 100dvh - 15rem, 44rem);
  margin-inline: auto;
}
.tools { display: flex; flex-wrap: wrap; justify-content: center; }

.well {
  position: relative;
  display: grid;
  min-height: 0;
  padding: 0;
  border-radius: 50%;
  transition: scale 0.12s;
}
.well:hover { scale: 1.07; }
.well[aria-pressed="true"] {
  box-shadow: 0 0 0 0.4cqw var(--card), 0 0 0 0.9cqw var(--primary-text);
}
.flagged { --mark: "!"; --mark-color: #c62a20; }
.lifted { opacity: 0.35; }
.well.target { box-shadow: 0 0 0 1.2cqw var(--brass); }
.hint { margin-top: -0.6rem; text-align: center; }
