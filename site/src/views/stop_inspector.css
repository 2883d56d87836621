.pair { display: grid; grid-template-columns: 1fr 1fr; gap: 8px }

.stepper {
  display: flex;
  align-items: center;
  justify-content: space-between;
  padding: 3px;
  border-radius: var(--radius);
  background: var(--chrome);
  font-variant-numeric: tabular-nums;
}

small { color: var(--muted-foreground) }

.spares { margin: 0; padding: 0; list-style: none; font-size: 13px }
.spares li { margin: 2px 0 }
.spares b { color: var(--spared) }
