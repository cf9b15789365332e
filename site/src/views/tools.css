.tools { display: flex }
.tools button { color: var(--ink) }
.tools button:not(:hover) { background: none }
.help { width: 52rem; border: 4px double var(--red); background: var(--paper); color: var(--ink) }
h2 { outline: none; color: var(--stem) }
p { color: inherit }
b { color: var(--red) }
