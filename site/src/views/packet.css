.packet { position: relative; perspective: 1200px }

.face {
  display: flex;
  flex-direction: column;
  gap: 4px;
  min-height: 492px;
  padding: 18px 20px 38px;
  border-radius: 3px;
  outline: 4px double var(--red);
  outline-offset: -12px;
  background: radial-gradient(#fcf5e2 60%, #f1e2bd);
  box-shadow: var(--lifted);
}

p, h2 { margin: 0; text-align: center }
h2 { color: var(--red); font-size: 1.85rem; font-style: italic; line-height: 1.3 }

.banner {
  padding: 3px;
  background: var(--stem);
  color: var(--gleam);
  font-size: .78rem;
  font-weight: bold;
  letter-spacing: .14em;
  text-transform: uppercase;
}

.plate { position: relative; outline: 2px solid var(--stem); outline-offset: -1px }
canvas { display: block; width: 100% }
#beads { position: absolute; inset: 0 }
.contents { margin-top: 3px; font-size: .92rem }

.price, .rosette {
  position: absolute;
  top: -8px;
  display: grid;
  place-content: center;
  width: 58px;
  height: 58px;
  line-height: 1;
  text-align: center;
}

.price { right: -12px; border: 3px double var(--paper); border-radius: 50%; background: var(--red); color: #fff; font-size: .9rem; rotate: 10deg }
.rosette { left: -12px; font-size: .8rem; word-spacing: 58px; rotate: -10deg }

h2.banner { font-style: normal; line-height: inherit }
.legend { font-size: .8rem; font-style: italic; line-height: 1.15 }
ul { display: grid; flex: 1; gap: 4px; align-content: center; margin: 0; padding: 0; list-style: none }
li { margin: 0; font-size: .9rem; line-height: 1.2 }
li b { color: var(--red) }
.prizes { display: flex; justify-content: space-around; padding-top: 4px; border-top: 1px solid var(--stem); font-size: .82rem; line-height: 1.15 }
.prizes b { display: block; color: var(--stem) }

.turn {
  position: absolute;
  z-index: 1;
  bottom: 3px;
  left: 50%;
  min-height: 30px;
  padding: 0 14px;
  border: 1px solid var(--red);
  border-radius: 15px;
  background: var(--paper);
  color: var(--red);
  translate: -50%;
}

@media (prefers-reduced-motion: no-preference) {
  .face { animation: turn-over .35s ease-out }
}

@keyframes turn-over {
  from { rotate: y 80deg }
}
