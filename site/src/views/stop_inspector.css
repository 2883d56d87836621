.pair { display: grid; grid-template-columns: 1fr 1fr; gap: 8px }

.stepper {
  display: flex;
  align-items: center;
  justify-content: space-between;
  padding: 3px;
  border-radius: var(--radius);
  background: var(--chrome);
  font-variant-numeric: tabular-nums;
}

small { color: var(--muted-foreground) }

/* A long list scrolls by itself, so the stop's times and buttons stay in sight. */
.spares { max-height: max(16vh, 6lh); margin: 0; padding: 0; overflow-y: auto; list-style: none; font-size: 13px; scrollbar-width: thin }
.spares li { margin: 2px 0; overflow-wrap: anywhere }
.spares b { color: var(--spared) }
