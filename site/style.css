@import "stet/look";
@import "./art.css";
@import "./scenery.css";

@palette { color: #a8432f; gray: warm }

:root { --ink: #3b2c2a }
