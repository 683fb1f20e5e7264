@import "stet/look";

/* The build works out the page's colors from this one. */
@palette { color: #1f5fa8; gray: cool }

/* A name may be one word that's wider than a phone. A table scrolls in its own frame instead. */
h1, h2, h3, p, li, .alert, .stage-row, .toasts, .field-error, .form-error, #notices { overflow-wrap: anywhere }

/* Signing in */
.welcome {
  display: grid;
  grid-template-columns: repeat(auto-fit, minmax(min(20rem, 100%), 1fr));
  gap: 2rem 4rem;
  place-content: center;
  align-items: center;
  min-height: 100dvh;
  max-width: 64rem;
  margin-inline: auto;
  padding: 1.5rem;
}
.welcome h1 { font-size: clamp(1.8rem, 4vw, 2.5rem) }
.welcome h1 + p { margin-block: 0.75rem 1.5rem; font-size: 1.15rem; color: var(--muted-foreground) }
.welcome img { width: 100% }
.sign-in { width: 100%; max-width: 24rem; margin-inline: auto }
.signed-out { visibility: hidden }
.sign-in-again { width: 26rem; border: 0; background: none; box-shadow: none }
.sign-in-again[open] { display: grid; gap: 1rem }
.sign-in-again > .row { order: -1 }
.sign-in-again::backdrop { background: var(--background) }

/* The frame */
.shell > header > .row { flex-wrap: nowrap; min-width: 0 }
.shell > header :is(.brand, nav, button) { flex-shrink: 0 }
.my-account { display: flex; align-items: center; gap: 0.5rem; min-width: 0; color: inherit; text-decoration: none }
.my-account > .wide-only { overflow: hidden; text-overflow: ellipsis; white-space: nowrap }
.error-page { display: grid; justify-items: center; gap: 1rem; padding: 4rem 1rem; text-align: center }
.short-form { max-width: 28rem }
.stage-row { flex: 1 }

/* With their icons, a supervisor's links don't fit across a tablet. */
@media (48rem <= width < 64rem) {
  .shell > header > nav svg { display: none }
}

/* Each stage has one color everywhere, by its place in the line. Red is kept for gaps. */
:root { --gap-stripes: repeating-linear-gradient(135deg, var(--destructive) 0 2px, transparent 2px 7px) }
.stage-0 { --stage: var(--foreground) }
.stage-1 { --stage: #4c9be8 }
.stage-2 { --stage: #f0a93b }
.stage-3 { --stage: #3dbb9b }
.stage-4 { --stage: #a183e6 }
.stage-5 { --stage: #a3b93c }
.stage-6 { --stage: #e58ac0 }
.stage-7 { --stage: #4cc3dc }
.stage-8 { --stage: #a98467 }
