#stage {
  position: relative;
  height: clamp(320px, 100svh - 300px - var(--queue-height, 0px), 680px);
  max-height: 100svh;
  outline: none;
  container-type: size;
}

canvas {
  display: block;
  width: 100%;
  height: 100%;
  user-select: none;
  -webkit-user-select: none;
}

/* Between flights, a finger on the shop scrolls the page as usual. */
.flying { touch-action: none; cursor: pointer }

@media (max-width: 700px) {
  #stage { height: 84vw }
}
