.help { width: min(44rem, 100vw - 2rem); max-width: none; background: #1a2730 }
h2 { font: 1.7rem var(--font-heading); outline: none }
h3 { margin: 1.1rem 0 0.2rem }
ol { margin: 0.7rem 0 0; font: 1.08rem/1.4 var(--font-heading) }
b { color: var(--gold) }
button { width: 100%; margin-top: 1rem }

.keys { display: grid; grid-template-columns: 1fr 1fr; column-gap: 2rem; margin: 0.4rem 0 0 }
.keys > :global(div) { padding-block: 0.25rem; border: 0 }
