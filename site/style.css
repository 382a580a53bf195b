@import "stet/look";

@palette { color: #f0b440; gray: warm }

body { background: #17131a }
canvas { display: block; width: 100%; height: 85dvh }
