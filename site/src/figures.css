/* It's opened from a panel, which lets presses through. */
.figures {
  box-sizing: border-box;
  width: min(640px, 100% - 16px);
  max-width: none;
  max-height: calc(100% - 16px);
  padding: 16px clamp(10px, 3vw, 24px);
  border: 1px solid rgb(255 200 87 / 0.35);
  background: var(--night);
  color: var(--cream);
  pointer-events: auto;
}

header { display: flex; align-items: center; justify-content: space-between; gap: 8px }
h2 { margin: 0; font: italic 700 clamp(1.2rem, 5vw, 1.9rem) / 1.05 var(--font-heading) }
p { margin: 8px 0; color: #cfc2cf; font-size: 0.9rem }

/* A low window has smaller buttons, as it does on a panel. */
@media (max-height: 380px), (max-height: 23.75em) {
  .call { min-height: 0 }
}
