nav { flex: 1 1 400px; min-width: 0; max-width: 560px }

nav :global([role=tablist]) { display: grid; grid-template-columns: repeat(6, minmax(0, 1fr)); gap: 7px; width: 100%; padding: 0; overflow: visible; border: 0; background: none; box-shadow: none }

nav :global([role=tab]) {
  position: relative;
  justify-content: center;
  height: 46px;
  margin: 0;
  padding: 0;
  border: 0;
  border-top: 6px solid var(--stem);
  border-radius: 2px;
  background: var(--paper);
  box-shadow: 0 1px 3px #33231f77;
  color: var(--ink);
}

nav :global([role=tab][aria-selected=true]) { border-color: var(--brass); background: var(--red); color: #fff }

span { max-width: 4.2em; font-size: .88rem; font-style: italic; line-height: 1.05; text-align: center; white-space: normal }
b { position: absolute; top: -11px; right: -2px; width: 18px; font-size: .75rem; line-height: 18px; text-align: center }

@media (max-width: 1050px) {
  nav { flex-basis: 100%; order: 1; max-width: none }
  nav :global([role=tablist]) { gap: 4px }
  span { font-size: .8rem }
}
