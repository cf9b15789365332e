/* The customer's face is painted on the canvas, just to the left of this. */
.patience {
  position: absolute;
  top: 18px;
  left: 84px;
  display: grid;
  width: 118px;
  padding: 3px 8px 6px;
  border-radius: 4px;
  background: var(--paper);
  box-shadow: var(--lifted);
  font-size: .95rem;
  line-height: 1.25;
  white-space: nowrap;
  pointer-events: none;
}

.patience div { height: 5px; border-radius: 3px; background: var(--stem) }
.overdue { color: var(--red) }

.slip {
  position: absolute;
  right: 18px;
  bottom: 18px;
  display: grid;
  gap: 7px;
  width: 232px;
  padding: 14px 16px;
  border-top: 5px double var(--red);
  background: var(--paper);
  box-shadow: var(--lifted);
  line-height: 1.3;
  rotate: 1deg;
}

.slip p, .slip h2 { margin: 0 }
h2 { color: var(--red); font-size: 1.5rem }
h2.served { color: var(--stem) }
.aside { font-size: .92rem; font-style: italic }

dl { display: block; margin: 0 }
dl div { display: flex; justify-content: space-between }
dt, dd { margin: 0; color: inherit; font: inherit }
.total { border-top: 1px solid; color: var(--red); font-weight: bold }

.recall { position: absolute; top: 18px; right: 14px; min-height: 32px; padding: 0 10px; background: var(--paper); box-shadow: var(--lifted) }

/* A day's receipt has more to say, and mustn't grow over the queue. */
@container (height < 380px) {
  #receipt.in-day .aside { display: none }
  #receipt:has(#pardon-cost) { gap: 4px; padding-block: 8px }
}

/* It's wider when it offers the pardon, so that both buttons go on one line. */
#receipt:has(#pardon-cost) { width: 308px }
#pardon-cost { font-size: .92em; font-style: italic }

#rival { color: var(--stem); font-weight: bold }
.choices { display: flex; flex-wrap: wrap; gap: 4px 6px }
.choices button { flex: auto; padding-inline: 8px }
.choices button:not(.primary) { border: 1px solid; background: none; color: var(--red) }

/* They can't be disabled, since keys already work on them. */
.early .choices button { opacity: .35; cursor: default }

.rosette { position: absolute; top: -30px; right: 2px; display: grid; place-content: center; width: 4em; height: 4em; font-size: .85em; line-height: 1; text-align: center; word-spacing: 4em; rotate: 10deg }

/* This has to fit under the cup's tip, in the last tenth of the shop's height. */
#prompt { position: absolute; inset: auto 0 2px; margin: 0; line-height: 1.3; white-space: nowrap; text-align: center; pointer-events: none }
#prompt span { display: inline-block; padding: 2px 14px; border-radius: 16px; background: #33231fdd; color: var(--gleam) }

/* The red marks are in the lowest third of the shop, and reach 28% of its height from the middle.
   Where that leaves no room in the corner, the bill lies on its side above them. */
@container (width < 770px) or (height < 300px) or ((width < 900px) and (aspect-ratio < 1.7)) {
  #bill { bottom: max(36%, 100% - 190px); gap: 3px; width: min(370px, 100% - 10px); padding-block: 6px }
  #bill dl { display: flex; justify-content: space-between }
  #bill dl div { gap: .4em; border: 0 }
}

@media (max-width: 700px) {
  .patience { top: 8px; right: 8px; left: auto; width: 100px; font-size: .8rem }
  .slip { right: 5px; bottom: 6px; gap: 4px; width: 138px; padding: 6px 8px; font-size: .8rem }
  #bill { bottom: max(36%, 100% - 170px); width: min(290px, 100% - 10px) }
  #receipt:has(#pardon-cost) { width: 236px }
  .slip button { min-height: 32px; padding-block: 0; font-size: .85rem }
  h2 { font-size: 1.1rem }
  .recall { top: 62px; right: 8px; font-size: .8rem }
  .aside, kbd { display: none }
  #prompt { font-size: min(.8rem, 3.6vw) }
  #prompt span { padding-inline: 8px }
}
