#queue {
  display: grid;
  grid-template-columns: auto minmax(0, 1fr);
  column-gap: 6px;
  background: linear-gradient(var(--mahogany), #4d281e);
  color: var(--paper);
}

p { margin: 0 }
#clock { display: grid; align-content: center; min-width: 112px; padding: 0 8px; line-height: 1.08; white-space: nowrap }
#clock small { color: #d9c5a5; font-size: .8rem; font-style: italic }
#clock b { color: var(--gleam); font-size: 1.3rem }
#clock #pardon { color: #b9dca4 }
#clock #pardon.used { color: #ffb3b3 }

ol { display: grid; grid-template-columns: repeat(6, minmax(0, 1fr)); gap: 4px; margin: 0; padding: 2px 2px 6px 0; list-style: none }

li {
  display: grid;
  grid-template-columns: auto minmax(0, 1fr);
  place-content: center;
  column-gap: 5px;
  min-height: 46px;
  margin: 0;
  padding: 2px 4px;
  border-radius: 3px;
  background: var(--paper);
  color: var(--ink);
  font-size: .85rem;
  line-height: 1.15;
}

canvas { grid-row: span 2; width: 36px; height: 36px; align-self: center }
li span { align-self: end }
li b { color: var(--red); font-size: 1.12em; white-space: nowrap }
li i { color: #b9dca4 }
li .failed { color: #ffb3b3 }
.gone { background: #0004; color: #d9c5a5 }
.gone canvas { opacity: .6 }
li[aria-current=true] { box-shadow: inset 0 0 0 2px var(--brass) }
li[aria-current=true]:not(.gone) { background: var(--red); color: #fff }
li[aria-current=true] b { color: var(--gleam) }

#safe { grid-column: 1 / -1 }
#safe span { display: block; padding: 3px 8px; background: var(--gleam); color: var(--ink); font-size: .92rem; line-height: 20px; text-align: center }

@container (width < 900px) {
  canvas { width: 26px; height: 26px }
  li { grid-template-columns: minmax(0, 1fr); grid-template-rows: auto 1fr auto; justify-items: center; padding: 3px 1px; font-size: .78rem; text-align: center }
  li canvas { grid-row: auto }
  li span { align-self: center }
}

@container (width < 600px) {
  #queue { grid-template-columns: minmax(0, 1fr) }
  #clock { display: flex; justify-content: space-between; align-items: baseline; padding: 0 4px 2px }
  #clock b { margin: 0 auto 0 8px; font-size: 1.1rem }
  ol { gap: 3px; padding: 0 0 5px }
  li { font-size: min(.75rem, 3.4cqw); line-height: 1.05 }
  #safe span { font-size: .8rem; line-height: 1.2 }
}
