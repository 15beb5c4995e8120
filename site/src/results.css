.verdict {
  display: grid; grid-template-columns: auto 1fr; gap: 1.5rem 3rem; padding: 1.5rem;
  border-radius: calc(var(--radius) * 1.5); background: var(--night); color: white; print-color-adjust: exact;
}
.verdict h2 { color: #aeb8c8; font-size: 0.8rem; font-weight: 600; letter-spacing: 0.06em; text-transform: uppercase }
.total { display: grid; align-content: start; gap: 0.5rem }
.total p { margin: 0 }
.figure { font-size: 3.75rem; font-weight: 700; line-height: 1; letter-spacing: -0.03em; white-space: nowrap }
.against { color: var(--high-visibility); font-weight: 600 }
.against.is-over { color: #ffa38a }
.chain { display: grid; grid-template-columns: repeat(auto-fit, minmax(8.5rem, 1fr)); gap: 1rem 0.25rem; margin: 0; padding: 0; list-style: none }
.chain li { display: grid; align-content: start; gap: 0.15rem; margin: 0; overflow-wrap: anywhere }

/* Each time sits on an arrow that points to the next step. */
.chain b {
  margin-bottom: 0.35rem; padding: 0.3rem 1.1rem; background: #c83f08; font-size: 1.1rem;
  clip-path: polygon(0 0, calc(100% - 0.7rem) 0, 100% 50%, calc(100% - 0.7rem) 100%, 0 100%, 0.7rem 50%);
}
.chain strong { padding-inline-end: 0.5rem; font-weight: 600; line-height: 1.25 }
.chain small, .hint { color: #aeb8c8; font-size: 0.8rem }

@media (max-width: 48rem) {
  .verdict { grid-template-columns: 1fr; padding: 1.25rem }
}
