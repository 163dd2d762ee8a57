/* It's opened from a panel, which lets presses through. */
.figures {
  box-sizing: border-box;
  width: min(640px, 100% - 16px);
  max-width: none;
  max-height: calc(100% - 16px);
  padding: 16px clamp(10px, 3vw, 24px);
  border: 1px solid rgb(255 200 87 / 0.35);
  background: var(--night);
  color: var(--cream);
  pointer-events: auto;
}

header { display: flex; align-items: center; justify-content: space-between; gap: 8px }
h2 { margin: 0; font: italic 700 clamp(1.2rem, 5vw, 1.9rem) / 1.05 var(--font-heading) }
p { margin: 8px 0; color: #cfc2cf; font-size: 0.9rem }

/* The table wraps, so that a phone needn't scroll it sideways. Its elements are data_table's, which
   this sheet reaches only by :global. */
.figures :global(table) { width: 100% }
.figures :global(tr) { --row-background: var(--night) }

.figures :global(:is(th, td)) {
  padding: 6px;
  background: none;
  white-space: normal;
  vertical-align: top;
}

.figures :global(td:is(:first-child, :last-child)) { color: var(--gold); font-weight: 700 }

/* "Show me" goes under its figure's name, since a phone has no room for a fourth column. */
.figures .call { display: flex; margin-top: 4px; padding: 6px 9px; font-size: 0.8rem }

/* A low window has smaller buttons, as it does on a panel. */
@media (max-height: 380px), (max-height: 23.75em) {
  .figures .call { min-height: 0 }
}
