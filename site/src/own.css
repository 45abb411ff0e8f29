main { display: grid; gap: 1.5rem; max-width: 34rem; margin: 0 auto; padding: 5vh 1rem 3rem; text-align: center }

svg { width: 100%; border-radius: 6px; background: var(--paper-lit); box-shadow: 0 16px 40px #0008 }
.sample { opacity: 0.5 }

form { display: grid; grid-template-columns: 1fr auto; align-items: end; gap: 0.6rem; text-align: start }
form button { align-self: end; margin: 0 }
form p { grid-column: 1 / -1 }
form input, form button { min-height: 2.8rem; font-size: 16px }
