@import "stet/look";

/* What screens share comes first, so that a screen's own styles win over it. */
@import "./styles/portraits.css";
@import "./styles/frame.css";
@import "./styles/parts.css";
@import "./styles/money.css";
@import "./styles/forger.css";
@import "./styles/welcome.css";
@import "./styles/help.css";
@import "./styles/mint.css";
@import "./styles/road.css";
@import "./styles/town.css";
@import "./styles/meeting.css";
@import "./styles/assize.css";
@import "./styles/ending.css";

@palette { color: #d9a845; gray: warm }

:root {
  color-scheme: dark;
  --font-sans: "Iowan Old Style", "Palatino Linotype", Palatino, Georgia, "Liberation Serif", serif;
  --font-heading: var(--font-sans);
  --font-size: 17px;
  --radius: 6px;
  --baize: #12241d;
  --panel: rgb(6 16 12 / 0.5);
  --edge: rgb(230 184 76 / 0.25);
  --cream: #f3e8cf;
  --faded: #bcc0a8;
  --gold: #e6b84c;
  --good: #9bdc9f;
  --bad: #f4a08f;
  --forger: #7a45a8;
}
