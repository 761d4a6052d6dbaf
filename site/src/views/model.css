.model { color: #5d6062; }

/* The hairline closes the seams between faces. */
path { fill: var(--tone); stroke: var(--tone); stroke-width: 0.6; stroke-linejoin: round; }

.card-board { --tone: #e9e6df; }
.card-floor { --tone: #f6f4ef; }
.card-shadow { --tone: #dddcd9; }
.card-front { --tone: #cdcac3; }
.card-side { --tone: #b1b0ae; }
.card-hill { --tone: #eeebe4; }
.card-cut { --tone: #fff; }
