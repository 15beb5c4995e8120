.start { max-width: none }
.start :global(input[type=date]) { max-width: 12rem }
.cards { grid-template-columns: repeat(auto-fill, minmax(15rem, 1fr)) }
.card { align-content: start }
ul { margin: 0; padding-inline-start: 1.1rem; color: var(--muted-foreground) }
