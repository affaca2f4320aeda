@import "stet/look";

@palette { color: #c8372d; gray: warm }

canvas { display: block; width: 100%; aspect-ratio: 12 / 7 }
