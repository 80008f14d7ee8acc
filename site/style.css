@import "stet/look";

@palette { color: #f2a541 }

main { position: fixed; inset: 0; overflow: hidden; background: #0d1c22 }
.scene { display: block; width: 100%; height: 100% }
.hud { position: absolute; top: 1rem; left: 1rem }
