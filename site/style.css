@import "stet/look";

@palette { color: #e9b96e; gray: cool }

.artwork { position: absolute; width: 0; height: 0 }
