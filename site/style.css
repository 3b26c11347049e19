@import "stet/look";

@palette { color: #1f56a8; gray: cool }

.sign-in { width: 100%; max-width: 24rem; margin-inline: auto }
.signed-out { visibility: hidden }
.sign-in-again { width: 26rem; border: 0; background: none; box-shadow: none }
.sign-in-again[open] { display: grid; gap: 1rem }
.sign-in-again > .row { order: -1 }
.sign-in-again::backdrop { background: var(--background) }

.doorway { max-width: 28rem; padding-top: 12vh }
.wordmark { display: flex; gap: .6rem; align-items: center; justify-content: center; font-size: 1.4rem; font-weight: 650; color: var(--primary-text) }
.wide-form { max-width: 58rem }
.wide-form .columns { --gap: 2.5rem }
.wide-form .columns > * { --gap: 1rem }
.short-form { max-width: 32rem }
/* A dialog may be drawn inside a table's cell, whose styles it would inherit. */
.form-dialog { width: 34rem; white-space: normal; text-align: start; font-size: var(--font-size); color: var(--foreground) }
.form-dialog > h2 { margin-bottom: 1rem }
.tight { --gap: .4rem }
.pair { display: grid; grid-template-columns: repeat(auto-fit, minmax(9rem, 1fr)); gap: 1rem }

/* A car's tag looks like the one on its key fob. */
.tag { padding: .05rem .4rem; border: 1px solid var(--input); border-radius: .3rem; background: var(--card); color: var(--foreground); font: 600 .8rem ui-monospace, monospace; white-space: nowrap }

/* A reservation that needs attention */
.case { --tone: var(--warning); padding: 1rem 1.1rem; border: 1px solid var(--border); border-inline-start: 4px solid var(--tone); border-radius: var(--radius); background: var(--card); overflow-wrap: anywhere }
.case[data-standing=no_car] { --tone: var(--destructive) }
.case[data-standing=reserved] { --tone: var(--success) }
.trouble { color: var(--tone); font-weight: 600 }

/* This comes and goes as dates are typed, so it mustn't move the form's other buttons. */
footer > .standby-button { order: -1 }
.verdict { min-height: 1.5rem }
.offers { display: flex; flex-wrap: wrap; gap: .5rem }
.offer { display: grid; gap: 0; justify-items: start; height: auto; padding: .35rem .7rem; font-size: .875rem; line-height: 1.35 }
div.offer { border: 1px dashed var(--input); border-radius: var(--radius) }
button.offer { border: 1px solid var(--ring); background: var(--selected); color: var(--primary-text); font-weight: 600 }
button.offer:hover { box-shadow: 0 0 0 1px var(--ring) }
.offers > p { flex-basis: 100%; margin: 0; max-width: none; font-size: .8rem }
.offer small { color: var(--muted-foreground); font-weight: 400 }

.partners [role=listbox] { max-height: 14rem; overflow-y: auto }
.partners [role=option] { display: grid; gap: 0; padding-block: .3rem; white-space: normal; overflow-wrap: anywhere }
.new-dates { overflow-wrap: anywhere }
.new-dates strong { display: inline-block }

.facts > div { display: grid; grid-template-columns: 8rem 1fr; align-items: baseline; margin: 0; padding-block: .4rem }
.facts dt { color: var(--muted-foreground); font-weight: 400 }
.facts dd, .history, h1 { overflow-wrap: anywhere }
.history q { display: block; font-style: italic }

.cases { display: grid; grid-template-columns: repeat(auto-fill, minmax(min(100%, 26rem), 1fr)); gap: .75rem; padding: 0; list-style: none }
.cases > li { margin: 0; align-content: start }
a.customer { color: inherit; font-weight: 600; text-decoration: none }
a.customer:hover { text-decoration: underline }
.case-heading { display: flex; flex-wrap: wrap; gap: 0 1rem; align-items: baseline; justify-content: space-between }
.case-heading h3 { margin: 0; font-size: 1.05rem }
.call { display: flex; flex-direction: column; gap: .6rem }
.call > * { margin: 0 }
.days-back { color: var(--success); font-weight: 600 }
.call > .latest { margin-top: auto; padding-top: .6rem; border-top: 1px solid var(--border) }

nav .count { min-width: 1.15rem; padding-inline: .3rem; border-radius: 1rem; background: var(--destructive-fill); color: var(--destructive-foreground); font-size: .72rem; font-weight: 700; line-height: 1.15rem; text-align: center }
.desk > li { flex-wrap: wrap }
.desk > li > :first-child { flex: 1 1 14rem }
.desk .actions { flex: none }
@media (max-width: 48rem) {
  nav a:has(.count) { position: relative }
  nav .count { position: absolute; top: .1rem; left: calc(50% + .4rem) }
}

/* A tablet has the top bar, but not the room for all of its words. */
@media (48rem < width < 68rem) {
  .shell > header .wide-only, .shell > header nav svg { display: none }
  .stats { grid-template-columns: repeat(4, 1fr) }
}
