.packet { position: relative; perspective: 1200px }

.face {
  display: flex;
  flex-direction: column;
  gap: 4px;
  min-height: 492px;
  padding: 18px 20px 24px;
  border-radius: 3px;
  outline: 4px double var(--red);
  outline-offset: -12px;
  background: radial-gradient(#fcf5e2 60%, #f1e2bd);
  box-shadow: var(--lifted);
}

p, h2 { margin: 0; text-align: center }
h2 { color: var(--red); font-size: 1.85rem; font-style: italic; line-height: 1.3 }

.banner {
  padding: 3px;
  background: var(--stem);
  color: var(--gleam);
  font-size: .78rem;
  font-weight: bold;
  letter-spacing: .14em;
  text-transform: uppercase;
}

.plate { position: relative; outline: 2px solid var(--stem); outline-offset: -1px }
canvas { display: block; width: 100% }
#beads { position: absolute; inset: 0 }
.contents { margin-top: 3px; font-size: .92rem }

.price, .rosette {
  position: absolute;
  top: -8px;
  display: grid;
  place-content: center;
  width: 58px;
  height: 58px;
  line-height: 1;
  text-align: center;
}

.price { right: -12px; border: 3px double var(--paper); border-radius: 50%; background: var(--red); color: #fff; font-size: .9rem; rotate: 10deg }
.rosette { left: -12px; font-size: .8rem; word-spacing: 58px; rotate: -10deg }
