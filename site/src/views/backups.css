.choices { display: grid; grid-template-columns: repeat(auto-fit, minmax(11rem, 1fr)); gap: 0.5rem }
.notice { position: sticky; top: var(--look-bars); z-index: 2; background: var(--destructive-soft) }
