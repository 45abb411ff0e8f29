@import "stet/look";

@palette { color: #e8c477; gray: cool }

:root {
  --font-heading: "Iowan Old Style", "Palatino Linotype", Palatino, Georgia, "Liberation Serif", serif;
  --font-size: 15px;
  --desk: #111a21;
  --cream: #f4ecd9;
  --soft: #b9c2c4;
  --gold: #e8c477;
  --ink: #1b1c33;
  --stray: #d22b1f;
  --paper-lit: radial-gradient(circle at 30% 20%, #fcf7ea, #f3ead3 60%, #e8dbbb);
}

.room {
  min-height: 100dvh;
  color: var(--cream);
  background: radial-gradient(90rem 60rem at 35% 30%, #253945, var(--desk) 70%) var(--desk);
  overflow-x: clip;
}

svg { stroke-linecap: round; stroke-linejoin: round }

p, h1, h2 { margin: 0 }
hgroup { display: grid; gap: 0.5rem }
h1 { font-size: 2.3rem; font-weight: 400; line-height: 1.1; letter-spacing: 0 }
.story { font: 1.1rem/1.5 var(--font-heading); color: var(--soft) }
.alert { width: fit-content; margin: 0 auto 1rem }

.caption {
  font: 600 0.72rem/1.4 var(--font-sans);
  letter-spacing: 0.14em;
  text-transform: uppercase;
  color: var(--soft);
}

/* The notice of a failed save has a Dismiss button of its own, in place of the ×. */
.toast[data-kind=error] [aria-label=Dismiss] { display: none }

/* A slab and its twins share a tint. None is red, which is kept for strays. */
.tint-0 { --tint: #6cc8e0; --tint-deep: #14708c }
.tint-1 { --tint: #f2b94b; --tint-deep: #9c6506 }
.tint-2 { --tint: #b9a0f5; --tint-deep: #6a48bd }
.tint-3 { --tint: #7ed69b; --tint-deep: #23793f }
.tint-4 { --tint: #f29fd6; --tint-deep: #a63a8a }
.tint-5 { --tint: #8fabff; --tint-deep: #2f52c4 }
.tint-6 { --tint: #cbd667; --tint-deep: #68730f }

/* A contrast theme takes away backgrounds, but leaves an SVG alone. So there each picture has its own
   white paper, and the darkest ink. */
@media (forced-colors: active) {
  :root { --ink: #000; --stray: #c00000; --paper-lit: #fff }
}

@media (prefers-reduced-motion: reduce) {
  *, ::before, ::after { animation: none !important; transition: none !important }
}
