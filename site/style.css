@import "stet/look";
@import "./styles/picture.css";

@palette { color: #c2412d; gray: warm }
