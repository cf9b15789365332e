#stage { position: relative; height: 480px }
canvas { position: absolute; width: 100%; height: 100% }
