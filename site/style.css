@import "stet/look";

/* The page is always dark and neutral, so that a texture's own colors can be judged. */
@palette { color: #f2b544; gray: neutral }

:root {
  --font-size: 14px;
  --spacing: 3.5px;
  --gray-wire: #a9adb5;
  --color-wire: #f2b544;
  --seam: #ff6b6b;
}
