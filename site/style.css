@import "stet/look";

@palette { color: #f0b545; gray: warm }

:root {
  --font-heading: "Iowan Old Style", "Palatino Linotype", Palatino, Georgia, serif;
  --radius: 10px;
  /* The plank mustn't jump aside when the score grows long enough to scroll. */
  scrollbar-gutter: stable;
}

/* The page is always dark, like a theater. */
.dark {
  --background: #132c2e;
  --foreground: #f8eed8;
  --card: #1b3a3c;
  --popover: #1b3a3c;
  --muted: #244749;
  --accent: #2b5254;
  --border: #35595a;
  --muted-foreground: #b7ccc3;
}

body {
  min-height: 100dvh;
  background: radial-gradient(90rem 40rem at 40% 16rem, #21494a, transparent) no-repeat var(--background);
}

main {
  display: grid;
  gap: 1rem;
  /* The plank narrows in a short window, so that the score stays in sight beneath it. */
  max-width: clamp(54rem, (100dvh - 19rem) * 2.3, 88rem);
  margin: auto;
  padding: 1rem 1.25rem 2rem;
  outline: none;
}

.masthead {
  display: flex;
  flex-wrap: wrap;
  align-items: baseline;
  gap: 0 1.25rem;
}

.masthead h1 { font-size: 2.1rem; font-style: italic; color: #f6c969 }
.masthead p { color: var(--muted-foreground) }

/* The columns are in the proportion of the two drawings, so they come out the same height. */
.scene {
  display: grid;
  grid-template-columns: 360fr 800fr;
  align-items: end;
}

/* On a phone the stage stands on top of the plank. */
@media (width < 700px) {
  main { gap: 0.75rem; padding: 0.75rem 0.75rem 2rem }
  .masthead { justify-content: center; text-align: center }
  .masthead h1 { font-size: 1.7rem }
  .scene { grid-template-columns: 1fr }
}
