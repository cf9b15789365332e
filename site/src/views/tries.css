section { display: grid; grid-template-columns: minmax(0, 1fr); gap: 6px; padding: 10px 12px; border-radius: 4px; background: var(--paper); box-shadow: var(--lifted) }
h2 { margin: 0; color: var(--stem); font-size: 1.1rem }
p { margin: 0; font-size: .9rem }
#floor { font-style: italic }
b { display: inline-block; min-width: 1.6em; border-radius: 1em; line-height: 1.6; text-align: center }
small { display: block; color: var(--stem); font-style: italic; line-height: 1 }
.failed { color: var(--red) }
section :global(tr) { --row-background: var(--paper) }
section :global(th) { padding-inline: 8px; background: var(--paper) }
section :global(td) { padding: 3px 8px; font-size: .9rem; line-height: 1.2 }
