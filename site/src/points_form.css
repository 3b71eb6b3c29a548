.gifts { margin: 0; padding: 0; list-style: none }
.gifts li { display: grid; grid-template-columns: minmax(0, 13rem) 1fr 4.5rem 6rem; gap: .25rem 1rem; align-items: center; padding-block: .625rem; border-top: 1px solid var(--border) }
.gifts input { width: 100%; text-align: end }
.worth { text-align: end }
textarea { min-height: 5rem }

.tally { display: grid; grid-template-columns: 1fr 8rem; gap: 1rem; align-items: center; padding: .75rem 1rem; border-radius: var(--radius); background: var(--muted) }
.tally p { font-weight: 600; text-align: end }
.tally.done { --meter: var(--success-mark); background: var(--success-soft); color: var(--success) }
.tally.over { --meter: var(--destructive); background: var(--destructive-soft); color: var(--destructive) }

@media (max-width: 40rem) {
  .gifts li { grid-template-columns: minmax(0, 1fr) 5.5rem; grid-auto-flow: dense }
  .gifts input[type=range] { grid-column: 1 }
}
