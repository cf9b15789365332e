#ledger {
  display: grid;
  grid-template-columns: minmax(0, 1fr);
  gap: 10px;
  padding: 26px 34px 28px;
  border-radius: 5px;
  outline: 4px double var(--red);
  outline-offset: -14px;
  background: radial-gradient(#fcf5e2 60%, #f1e2bd);
}

p, h2, h3 { margin: 0 }
.banner { padding: 3px; background: var(--stem); color: var(--gleam); font-size: .78rem; font-weight: bold; letter-spacing: .14em; text-align: center; text-transform: uppercase }
h2 { color: var(--red); font-size: 1.85rem; font-style: italic; line-height: 1; text-align: center }
h3 { margin-bottom: 4px; color: var(--stem); font-size: 1.1rem }
ul + h3 { margin-top: 8px }

#ledger :global(tr) { --row-background: transparent }
#ledger :global(th) { border-bottom: 3px double var(--red); background: none; color: var(--stem); font-weight: bold }
#ledger :global(td) { border-color: #8391d866; line-height: 1.2 }
i { color: var(--stem) }
i.failed { color: var(--red) }

.foot { display: grid; grid-template-columns: repeat(auto-fit, minmax(min(300px, 100%), 1fr)); gap: 10px 40px }
ul { margin: 0; padding: 0; list-style: none; font-size: .88rem; line-height: 1.25 }
li { display: flex; justify-content: space-between; gap: 12px; margin: 0 0 2px }
.time { white-space: nowrap }

.result { display: flex; flex-wrap: wrap; align-items: center; gap: 10px 20px; padding-bottom: 12px; border-bottom: 1px solid var(--stem) }
.words { flex: 1 1 160px; line-height: 1.25 }
#day-time { font-size: 1.3rem }
#day-time b { color: var(--red); white-space: nowrap }
.best { color: var(--stem); font-weight: bold }
.terms { font-size: .88rem; font-style: italic }
.rosette { display: grid; place-content: center; width: 68px; height: 68px; line-height: 1; text-align: center; word-spacing: 68px; rotate: -10deg }
.primary { font-weight: bold }

@container (width < 600px) {
  #ledger { padding: 18px 16px 20px; outline-offset: -9px }
  #ledger :global(th), #ledger :global(td) { min-width: 0; padding: 5px 3px; font-size: min(.85rem, 3.7cqw) }
  #day-time { font-size: 1.1rem }
  .primary { flex-basis: 100% }
}
