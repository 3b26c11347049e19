@import "stet/look";

@palette { color: #1f56a8; gray: cool }

.sign-in { width: 100%; max-width: 24rem; margin-inline: auto }
.signed-out { visibility: hidden }
.sign-in-again { width: 26rem; border: 0; background: none; box-shadow: none }
.sign-in-again[open] { display: grid; gap: 1rem }
.sign-in-again > .row { order: -1 }
.sign-in-again::backdrop { background: var(--background) }

.lobby { max-width: 28rem; padding-top: 12vh }
.wordmark { display: flex; gap: .6rem; align-items: center; justify-content: center; font-size: 1.4rem; font-weight: 650; color: var(--primary-text) }
.short-form { max-width: 32rem }
.form-dialog { width: 34rem }
.tight { --gap: .4rem }
