@import "stet/look";

/* Embers, on floury paper. */
@palette { color: #b4481c; gray: warm }

:root {
  --font-heading: "Iowan Old Style", "Palatino Linotype", Palatino, Georgia, "Liberation Serif", serif;
  --font-size: 16px;
  --radius: 0.75rem;
  --background: light-dark(#fbf7f0, #191512);
}

h1 { font-size: clamp(1.9rem, 5vw, 2.6rem); letter-spacing: -0.01em }
h2 { font-size: 1.45rem }

.brand { display: flex; align-items: center; gap: 0.4rem; font: 700 1.2rem var(--font-heading); color: var(--foreground); text-decoration: none }
.brand svg { color: var(--primary-text) }
.account-link { display: flex; align-items: center; gap: 0.5rem; color: inherit; text-decoration: none }


.sign-in { width: 100%; max-width: 24rem; margin-inline: auto }
.signed-out { visibility: hidden }
.sign-in-again { width: 26rem; border: 0; background: none; box-shadow: none }
.sign-in-again[open] { display: grid; gap: 1rem }
.sign-in-again > .row { order: -1 }
.sign-in-again::backdrop { background: var(--background) }
fieldset[name=code] { display: contents }
