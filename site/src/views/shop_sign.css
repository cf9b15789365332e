#sign {
  min-width: 172px;
  height: 46px;
  padding: 0 12px;
  border: 0;
  border-radius: 4px;
  background: var(--stem);
  box-shadow: inset 0 0 0 3px var(--stem), inset 0 0 0 4px var(--brass), 0 1px 3px #33231f77;
  color: var(--gleam);
  font-weight: bold;
}

#sign:hover { filter: brightness(1.15) }
#sign[aria-current=true] { background: var(--red); box-shadow: inset 0 0 0 3px var(--red), inset 0 0 0 4px var(--gleam), 0 1px 3px #33231f77; color: #fff }

@media (max-width: 700px) {
  #sign { flex-basis: 100%; order: 1; height: 30px; min-height: 0 }
}
