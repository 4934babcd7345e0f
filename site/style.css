@import "stet/look";

@palette { color: #f5bf4b }

#stage { display: block; width: 100%; aspect-ratio: 5 / 3; }
