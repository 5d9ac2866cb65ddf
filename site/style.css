@import "stet/look";

@palette { color: #f2b13c; gray: cool }

:root {
  --radius: 10px;
  --font-heading: "Iowan Old Style", "Palatino Linotype", Palatino, Georgia, serif;
}

/* Each mood has the hue of its spotlight, as in src/stage/scene.stet. */
.mood-sunny { --hue: 42 }
.mood-dreamy { --hue: 318 }
.mood-smoky { --hue: 30 }
.mood-wistful { --hue: 196 }
.mood-spooky { --hue: 100 }
.mood-fiery { --hue: 14 }

/* A card or an act has its own mood, so the color is worked out afresh wherever a hue is set. */
[class*="mood-"] {
  --mood-color: hsl(var(--hue) 92% 68%);
}

/* The lamp keeps the color of the piece's mood all through the page. */
.page {
  --lamp: var(--mood-color);
  --lamp-faint: hsl(var(--hue) 70% 60% / 0.14);
  --on-lamp: #1c1420;

  display: grid;
  grid-template-columns: minmax(0, 1fr) 24rem;
  gap: 0.75rem 1.25rem;
  align-items: start;

  /* This is as wide as lets the stage and its score fit the window's height together. */
  max-width: clamp(62rem, (100vh - 20.5rem) * 16 / 9 + 28rem, 100rem);
  margin-inline: auto;
  padding: 0.75rem 1.25rem 3rem;
}

.masthead {
  display: flex;
  flex-wrap: wrap;
  gap: 0 1rem;
  align-items: baseline;

  h1 {
    color: var(--lamp);
    font-size: 1.7rem;
  }
}

p {
  max-width: none;
  margin: 0;
}

h2 {
  font-family: var(--font-heading);
  font-size: 1.2rem;
}

.show {
  border: 1px solid var(--border);
  border-radius: var(--radius);
  background: var(--card);
}

.workshop,
.beside-shelf {
  display: grid;
  gap: 0.9rem;
}

/* A link in a toast would push its button off a phone's screen. */
.toast {
  overflow-wrap: anywhere;
}

/* The notice of a failed save would cover the warning that her own piece wasn't kept. */
.save-failed .toasts {
  --toasts-inset: auto 1rem 5rem auto;
}

@media (max-width: 60rem) {
  .page {
    display: flex;
    flex-direction: column;
    align-items: stretch;
    padding-inline: 0.75rem;
  }
}

/* On a phone, the stage stays in sight while the controls scroll under it. */
@media (max-width: 40rem) and (min-height: 36rem) {
  .show {
    display: contents;
  }

  .stage.stage {
    position: sticky;
    top: 0;
    z-index: 1;
    margin-inline: -0.75rem;
  }

  :root {
    scroll-padding-top: 58vw;
  }

  /* The written routine stays with it, and mustn't hide the control that has the focus. */
  .routine-on :is(button, input) {
    scroll-margin-top: 4.5rem;
  }
}

/* A phone on its side needs room under the stage for the written routine. */
@media (max-height: 30rem) {
  .routine-on canvas#stage {
    max-height: calc(100vh - 5.5rem);
    object-fit: contain;
  }
}
