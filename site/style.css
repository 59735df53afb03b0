@import "stet/look";
@import "./styles/map.css";
@import "./styles/marks.css";

@palette { color: #ff7a1a; gray: cool }

.drill { display: flex; padding: 1rem }
.map { width: calc(100dvh - 2rem) }
