@import "stet/look";

@palette { color: #d98b54; gray: warm }

body { background: #22282b; }
.stage { width: 100%; height: 100vh; }
