@import "stet/look";
@import "./styles/figures.css";

@palette { color: #d9a845; gray: warm }

:root {
  color-scheme: dark;
  --font-sans: "Iowan Old Style", "Palatino Linotype", Palatino, Georgia, "Liberation Serif", serif;
  --font-heading: var(--font-sans);
  --font-size: 17px;
  --radius: 6px;
  --baize: #14261f;
  --cream: #f3e8cf;
}

body {
  background: radial-gradient(ellipse at 50% 20%, #21402f, var(--baize) 75%) fixed var(--baize);
  color: var(--cream);
}

.gallery { display: grid; grid-template-columns: repeat(5, 1fr); gap: 8px; }
