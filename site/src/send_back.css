.send-back {
  position: absolute;
  inset: auto 0 0.5rem;
  width: fit-content;
  min-height: 2.5rem;
  margin-inline: auto;
  border: 1px solid var(--amber);
  border-radius: 1.25rem;
  background: rgb(8 20 18 / 0.85);
  color: var(--amber);
}

.send-back:hover { background: var(--line); }

/* The picture is small here, and the bridge is at its middle or to the left. */
@media (max-width: 50rem), (max-height: 34rem) {
  .send-back { margin-inline-end: 0.5rem; }
}
