.toolbar {
  display: flex;
  flex-wrap: wrap;
  align-items: center;
  justify-content: space-between;
  gap: 6px 24px;
  padding: 7px 12px;
  border-bottom: 1px solid var(--line);
}

h1 { display: flex; align-items: center; gap: 10px; margin: 0; font-size: 16px; white-space: nowrap }

.tools { display: flex; align-items: center; gap: 2px }
