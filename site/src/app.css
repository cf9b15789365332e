main {
  max-width: 1440px;
  margin: auto;
  background: none;
  color: var(--ink);
  padding: 12px 22px;
}

.course { display: grid; grid-template-columns: minmax(0, 1fr) 340px; gap: 14px 22px; align-items: start; margin-top: 12px; padding: 0 }

header { display: flex; flex-wrap: wrap; gap: 8px 18px; align-items: center }
h1 { margin: 0 auto 0 0; color: var(--red); font-size: 1.9rem; white-space: nowrap }
h1 i { color: var(--stem); font-weight: normal }

.lost-day { margin: 10px 0 0; padding: 6px 12px; border-left: 5px solid; border-radius: 4px; background: var(--paper); color: var(--red) }
main :global(dialog.confirm) { border: 4px double var(--red); background: var(--paper); color: var(--ink) }

aside { display: grid; grid-template-columns: repeat(auto-fit, min(340px, 100%)); gap: 12px 22px; place-content: center; align-items: start }

.counter { container-type: inline-size; overflow: hidden; border: 5px solid #4d281e; border-radius: 10px; background: #4d281e; box-shadow: var(--lifted) }

/* The shop gives up as much height as the queue takes, so that the till stays in view. */
.counter:has(:global(#queue)) { --queue-height: 54px }
.counter:has(:global(#safe span)) { --queue-height: 80px }

@media (max-width: 1050px) {
  main { padding: 8px }
  .course { grid-template-columns: minmax(0, 1fr) }
  h1 { font-size: 1.5rem }
}

@media (max-width: 700px) {
  header { row-gap: 5px }
  .course { margin-top: 6px }
}
