.sign {
  --board: var(--stem);
  position: relative;
  display: grid;
  align-content: center;
  width: 186px;
  height: 46px;
  border-radius: 4px;
  background: var(--board);
  box-shadow: inset 0 0 0 2px var(--board), inset 0 0 0 3px var(--brass), 0 1px 3px #33231f77;
  color: var(--gleam);
  line-height: 1.15;
  text-align: center;
}

.sign:hover { filter: brightness(1.15) }
.open { --board: var(--red); color: #fff }

button { position: static; height: auto; min-height: 0; padding: 0; border: 0; background: none; box-shadow: none; color: inherit; font-weight: bold; line-height: inherit }

/* The whole sign can be pressed. */
button::after { content: ""; position: absolute; inset: 0; z-index: 1 }

p { margin: 0; color: inherit; font-size: .8rem; font-style: italic; white-space: nowrap }
.rosette { position: absolute; top: 6px; left: -16px; display: grid; place-content: center; width: 34px; height: 34px; font-size: 10px; font-style: normal; line-height: .95; white-space: normal; word-spacing: 34px; rotate: -10deg }

@media (max-width: 700px) {
  .sign { display: flex; flex-basis: 100%; order: 1; justify-content: center; align-items: center; gap: 12px; height: 30px }
  .rosette { top: -2px; left: -2px }
  .sign:has(p) { padding-left: 30px }
}
