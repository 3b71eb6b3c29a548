.cell { display: block; min-width: 3.5rem; padding-block: .5rem; border-radius: calc(var(--radius) / 1.5); text-align: center; background: color-mix(in oklab, var(--chart-1) var(--shade, 0%), transparent) }
.shade-0 { --shade: 3% }
.shade-1 { --shade: 8% }
.shade-2 { --shade: 16% }
.shade-3 { --shade: 26% }
.shade-4 { --shade: 36% }
.shade-5 { --shade: 46% }
.paired { outline: 2px solid var(--warning-mark); font-weight: 700 }
.assumed { outline: 1px dashed var(--input); outline-offset: -1px; color: var(--muted-foreground) }

@media screen {
  .points-grid :global(th:first-child) { width: 14rem }
  .points-grid :global(:is(td, th):not(:first-child)) { width: 9rem; padding-inline: .25rem; text-align: center; white-space: normal }
  .receiver { display: none }
}

@media print {
  .points-grid :global(:is(table, tbody)) { display: block }
  .points-grid :global(thead) { display: none }
  .points-grid :global(tbody tr) { display: grid; grid-template-columns: repeat(auto-fill, minmax(13rem, 1fr)); gap: .125rem .75rem; padding-block: .625rem; border-top: 1px solid var(--border); break-inside: avoid }
  .points-grid :global(td) { display: flex; align-items: center; gap: .5rem; height: auto; padding: 0; border: 0; white-space: normal }
  .points-grid :global(td:first-child) { grid-column: 1 / -1 }
  .points-grid :global(.named .name) { font-weight: 700 }
  .receiver, .cell { font-size: .75rem; line-height: 1.25 }
  .receiver { text-align: start; overflow-wrap: anywhere }
  .cell { flex: none; min-width: 2.5rem; padding-block: 0 }
}
