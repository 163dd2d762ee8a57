@import "stet/look";

@palette { color: #d2352f; gray: warm }

:root {
  --night: #1b1730;
  --cream: #fff4dc;
  --gold: #ffc857;
  --red: #d2352f;
  --green: #6fe0a0;
  --font-heading: "Iowan Old Style", "Palatino Linotype", Palatino, Georgia, "Liberation Serif", serif;
  color-scheme: dark;
}

body {
  margin: 0;
  background: var(--night);
  color: var(--cream);
}

.stage {
  position: relative;
  overflow: hidden;
  user-select: none;
  -webkit-user-select: none;
}

#stage {
  display: block;
  width: 100%;
  object-fit: cover;
  outline: none;
  cursor: pointer;
  touch-action: none;
  -webkit-tap-highlight-color: transparent;
}
