.pairs { display: grid; grid-template-columns: repeat(auto-fill, minmax(min(28rem, 100%), 1fr)); gap: 1rem }
.pairs:empty { display: none }
.pair { display: grid; grid-template-columns: 1fr auto 1fr; gap: clamp(.5rem, 2vw, 2rem); align-items: center; border-color: var(--warning-mark) }
.pair > :global(svg) { width: 1.5rem; height: 1.5rem; color: var(--warning) }
.got { margin-top: .5rem }
.got strong { font-size: 1.5rem }
