@import "stet/look";

@palette { color: #f6c759 }

/* The page is a card table under a lamp, so it's dark whatever the device prefers. */
:root {
  color-scheme: dark;
  --font-heading: "Iowan Old Style", "Palatino Linotype", Palatino, Georgia, "DejaVu Serif", serif;
  --font-size: 1rem;
  --spacing: 0.25rem;
  --radius: 10px;
  --night: #071a1e;
  --felt: #14474a;
  --panel: #0b272c;
  --edge: #2c5559;
  --cream: #fbf5e6;
  --faint: #a5c3c0;
  --gold: #f6c759;
  --gain: #7fe3a3;
  --loss: #ff958a;

  /* Stet's own parts take their colors from these, and only the dark ones are ever shown. */
  --background: light-dark(#fff, #071a1e);
  --card: light-dark(#fff, #0b272c);
  --popover: light-dark(#fff, #0b272c);
  --muted: light-dark(#fff, #123136);
  --accent: light-dark(#fff, #123136);
  --secondary: light-dark(#fff, #123136);
  --border: #2c5559;
  --muted-foreground: light-dark(#2c5559, #a5c3c0);

  /* Everything grows with the window, for players who sit well back from it. */
  font-size: clamp(85%, min(1.3vw, 2.1vh), 175%);
}

@media (max-width: 900px) {
  :root { font-size: 100% }
}

/* This is for a phone on its side. */
@media (max-height: 450px) {
  :root { font-size: 70% }
}

body {
  font-size: 1rem;
  color: var(--cream);
  background: var(--night) radial-gradient(ellipse 75% 65% at 50% 38%, var(--felt), var(--night)) fixed;
}

h1, h2, h3, p, ol, ul, figure { margin: 0 }
ol, ul { padding: 0; list-style: none }
li { margin: 0 }
h1, h2, h3 { font-family: var(--font-heading) }

kbd kbd { color: var(--night); background: var(--cream); font-weight: 700 }
button.primary { color: var(--night); background: var(--gold); font-weight: 700 }
button.primary:hover { background: #ffd97d }
button.big, dialog button, .chairs button { box-shadow: inset 0 0 0 1px #ffffff26 }
button.big { height: auto; padding: 0.65em 1.4em; border-radius: 2em; font-size: 1.1rem }
