.toolbar {
  display: flex;
  flex-wrap: wrap;
  align-items: center;
  justify-content: space-between;
  gap: 6px 24px;
  padding: 7px 12px;
  border-bottom: 1px solid var(--line);
}

h1 { display: flex; align-items: center; gap: 10px; margin: 0; font-size: 16px; white-space: nowrap }

.tools { display: flex; align-items: center; gap: 2px }

@media (max-width: 560px) {
  .toolbar { gap: 4px 0; padding-inline: 8px }
  h1 { gap: 6px; font-size: 13.5px }
  .tools { gap: 0 }
  .tools > :global(button) { width: 30px; min-width: 0; padding: 0 }
}
