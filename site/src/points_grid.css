.cell { display: block; min-width: 3.5rem; padding-block: .5rem; border-radius: calc(var(--radius) / 1.5); text-align: center; background: color-mix(in oklab, var(--chart-1) var(--shade, 0%), transparent) }
.shade-0 { --shade: 3% }
.shade-1 { --shade: 8% }
.shade-2 { --shade: 16% }
.shade-3 { --shade: 26% }
.shade-4 { --shade: 36% }
.shade-5 { --shade: 46% }
.paired { outline: 2px solid var(--warning-mark); font-weight: 700 }
.assumed { outline: 1px dashed var(--input); outline-offset: -1px; color: var(--muted-foreground) }
.points-grid :global(th:first-child) { width: 14rem }
.points-grid :global(:is(td, th):not(:first-child)) { width: 9rem; padding-inline: .25rem; text-align: center; white-space: normal }
