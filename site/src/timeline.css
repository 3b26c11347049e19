.timeline { --who: 16rem; overflow: auto; isolation: isolate; border: 1px solid var(--border); border-radius: var(--radius); background: var(--card); font-size: .875rem }
@media screen { .timeline { max-height: 85dvh } }
@media (max-width: 48rem) { .timeline { --who: 9rem } }

/* The background draws the lines between the days. */
.lane {
  display: grid;
  grid-template-columns: var(--who) repeat(14, minmax(0, 1fr));
  min-width: calc(var(--who) + 14 * 3.6rem);
  border-bottom: 1px solid var(--border);
  background: linear-gradient(to right, var(--border) 1px, transparent 0) var(--who) 0 / calc((100% - var(--who)) / 14) 100%;
}
.lane:last-child { border-bottom: 0 }

.who { position: sticky; left: 0; z-index: 1; display: flex; gap: .5rem; align-items: center; padding: .45rem .75rem; overflow: hidden; background: var(--card); white-space: nowrap }
.who :global(a), .who small { overflow: hidden; text-overflow: ellipsis }
.who small { flex: 1 1 0 }
small { color: var(--muted-foreground) }

.heads { position: sticky; top: 0; z-index: 2; background: var(--card) }
.heads .who { align-items: end; text-align: end }
.heads .who small { white-space: normal }
.day { display: grid; gap: .1rem; justify-items: center; padding-block: .5rem; border-left: 1px solid var(--border); white-space: nowrap }
.day.closed { background: var(--secondary) }
.day.today { box-shadow: inset 0 3px var(--primary) }
.day.lacking { background: var(--destructive-soft) }
.balance { padding: 0 .35rem; border-radius: 1rem; font-size: .75rem; font-weight: 600 }
.balance.spare { color: var(--success) }
.lacking .balance { background: var(--destructive-fill); color: var(--destructive-foreground) }

.bar { grid-row: 1; align-self: center; margin-inline: 3px 2px; padding: .2rem .35rem; overflow: hidden; border-radius: .35rem; font-size: .7rem; font-weight: 600; text-overflow: ellipsis; white-space: nowrap }
.bar[data-mark=out] { background: var(--primary); color: var(--primary-foreground) }
.bar[data-mark=covered] { background: var(--success-soft); color: var(--success); box-shadow: inset 0 0 0 1px var(--success-mark) }
.bar[data-mark=short] { background: var(--destructive-fill); color: var(--destructive-foreground) }
.bar[data-mark=off_road] { background: var(--accent); color: var(--foreground) }
.bar[data-mark=overdue] {
  background: repeating-linear-gradient(135deg, var(--warning-soft) 0 8px, color-mix(in srgb, var(--warning-mark) 18%, var(--warning-soft)) 0 16px);
  color: var(--warning);
  box-shadow: inset 0 0 0 1px var(--warning-mark);
}
