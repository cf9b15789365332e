p { margin: 0; color: var(--stem) }
b { white-space: nowrap }
.behind { color: var(--red) }
