@import "stet/look";

/* Rescue orange on cool grays. The orange is kept for the steps that decided a total. */
@palette { color: #d9480f; gray: cool; buttons: ink }

:root {
  --radius: 0.5rem;
  --good: light-dark(#15803d, #4ade80);
  --critical: light-dark(#d9480f, #ff7a45);
  --calm: light-dark(#71819b, #7787a3);
  --hatching: repeating-linear-gradient(-45deg, color-mix(in oklab, var(--calm) 60%, transparent) 0 1.5px, transparent 1.5px 5px);
  --night: light-dark(#151c28, #1d2636);
  --high-visibility: #d7f23c;
}

/* A name may be one long word, which has to wrap too. */
hgroup, p, li, .card, td.wrap { overflow-wrap: anywhere }

/* A table's headings wrap too, where they would be cut off. */
th button { height: auto }
th * { white-space: normal }

h1 { letter-spacing: -0.02em }
.brand svg { background: var(--night); color: var(--high-visibility) }
.cards { display: grid; gap: 1rem; grid-template-columns: repeat(auto-fill, minmax(min(19rem, 100%), 1fr)) }
.cards:empty { display: none }
a.card { color: inherit; text-decoration: none; align-content: start; --gap: 0.5rem }
a.card:hover { border-color: var(--ring) }
.lessons { max-width: 44rem; font-size: 1.05rem; white-space: pre-wrap; overflow-wrap: anywhere }
.person { display: inline-flex; align-items: center; gap: 0.6rem }
.field { display: grid; gap: 0.375rem }

/* The screens before signing in */
.gate { display: grid; min-height: 100dvh; grid-template-columns: 1fr 1fr; align-items: center }
.gate > aside {
  align-self: stretch; display: grid; align-content: center; gap: 1rem; padding: 3rem;
  background: var(--night); color: #d5dbe5; font-size: 1.15rem;
  border-bottom: 0.75rem solid;
  border-image: repeating-linear-gradient(-45deg, var(--high-visibility) 0 1rem, #d9480f 1rem 2rem) 12;
}
.gate > aside > p { margin: 0 }
.gate .brand { display: grid; gap: 1rem; color: white; font-size: 2.6rem; font-weight: 700; line-height: 1.1; letter-spacing: -0.03em }
.gate .brand svg { width: 3rem; height: 3rem; color: var(--high-visibility) }
@media (max-width: 48rem) {
  .gate { grid-template-columns: 1fr; grid-template-rows: auto 1fr; align-items: start }
  .gate > aside { padding: 1.5rem; font-size: 1rem }
  .gate .brand { font-size: 1.7rem }
}

.sign-in { width: 100%; max-width: 24rem; margin-inline: auto }
.signed-out { visibility: hidden }
.sign-in-again { width: 26rem; border: 0; background: none; box-shadow: none }
.sign-in-again[open] { display: grid; gap: 1rem }
.sign-in-again > .row { order: -1 }
.sign-in-again::backdrop { background: var(--background) }
.account { align-items: start }
