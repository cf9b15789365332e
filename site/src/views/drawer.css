.drawer {
  display: grid;
  grid-template-columns: minmax(0, 1fr) 262px;
  gap: 12px;
  margin: 0;
  padding: 12px;
  border: 0;
  border-top: 3px solid var(--brass);
  border-radius: 0;
  background: linear-gradient(#7d432b, var(--mahogany));
  color: var(--paper);
}

.counting { display: grid; grid-template-rows: 1fr auto; gap: 8px }
ul { display: grid; grid-template-columns: repeat(6, minmax(0, 1fr)); gap: 6px; margin: 0; padding: 0 }

li {
  container-type: inline-size;
  display: grid;
  grid-template-rows: 1fr auto auto;
  place-items: center;
  gap: 3px;
  margin: 0;
  padding: 6px 4px;
  border-radius: 6px 6px 16px 16px;
  background: #2b1712;
  box-shadow: inset 0 4px 10px #000a, 0 1px #ffffff22;
}

.coin {
  width: min(var(--size) * 70px, var(--size) * 100%);
  height: auto;
  min-height: 0;
  aspect-ratio: 1;
  padding: 0;
  border: 0;
  border-radius: 50%;
  background: radial-gradient(circle at 32% 28%, #f5b987, #c9763e 60%, #a2562a);
  box-shadow: inset 0 0 0 3px #ffffff30, inset 0 0 0 5px #00000030, 1px 3px #6d3819, 3px 6px #8a4a24;
  color: #3b1a08;
  font-size: 1.1rem;
  font-weight: bold;
  transition: translate .1s;
}

.coin.silver {
  background: radial-gradient(circle at 32% 28%, #fff, #cfd6dc 60%, #9ea8b1);
  box-shadow: inset 0 0 0 3px #ffffff60, inset 0 0 0 5px #00000028, 1px 3px #646c74, 3px 6px #8b949c;
  color: #2c343b;
}

.coin:enabled:hover { translate: 0 -3px }
.farthing { --size: .7 }
.halfpenny { --size: .84 }
.penny { --size: 1 }
.threepence { --size: .62 }
.sixpence { --size: .7 }
.shilling { --size: .8 }

li small { color: #d9c5a5 }

.put-back, .helps button {
  min-height: 30px;
  padding: 0 10px;
  border: 1px solid #e2ad3f88;
  background: #0003;
  color: var(--gleam);
  font-size: .9rem;
}

.put-back { gap: 4px; width: 100%; padding: 0; border-radius: 12px }
.put-back:enabled { background: var(--gleam); color: var(--ink) }
.helps { display: flex; flex-wrap: wrap; gap: 6px }
.helps button { flex: auto }
.helps button:enabled:hover { background: #0006 }

.launcher { display: grid; gap: 5px; padding: 8px 12px 12px; border-radius: 4px; background: var(--paper); color: var(--ink) }
.launcher p { margin: 0; text-align: center }
.launcher .primary { font-size: 1.15rem; font-weight: bold }
#tally { font-size: 1.1rem; font-weight: bold }
#handling { font-size: .85rem }
.gauges label { display: grid; grid-template-columns: 4.2em 1fr; align-items: center; font-size: .9rem }
meter { grid-column: auto; width: 100%; margin: 0 }

@container (max-width: 4.8rem) {
  .put-back span { display: none }
}

@media (max-width: 700px) {
  .drawer { grid-template-columns: minmax(0, 1fr); gap: 8px; padding: 8px 5px }
  ul { gap: 3px }
  .coin { width: calc(50% + var(--size) * 50%); font-size: 1rem }
  kbd { display: none }
  .gauges { display: flex; gap: 10px }
  .gauges label { flex: 1; grid-template-columns: 1fr; gap: 0 }
}
