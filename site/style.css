@import "stet/look";

@palette { color: #6b35b0; gray: warm }

:root {
  --ink: #2e1a47;
  --gold: #eda52b;
  --teal: #2fa79b;
  --font-size: 0.9375rem;
  --radius: 10px;
  --font-heading: "Iowan Old Style", "Palatino Linotype", Palatino, Georgia, "Liberation Serif", serif;
}

body {
  min-height: 100dvh;
  color: var(--ink);
  background:
    radial-gradient(60rem 30rem at 100% 0, #dfeabf, transparent),
    radial-gradient(50rem 30rem at 0 100%, #e9dcf3, transparent),
    #f7f2e3;
}

h2, h3 { font-family: var(--font-heading) }
h1, h2, h3, p { margin: 0 }
.paper { background: #fffdf6; border: 1px solid #ddd3bb; border-radius: 16px; box-shadow: 0 2px 0 #5b4a1f12 }

/* These may hold a name that the player typed. It keeps its spaces, and wraps if it must. */
h2, h3, .credit, .caption p, .diagram small, .diagram p { white-space: pre-wrap; overflow-wrap: anywhere }

/* Each screen opens with a sentence on what to do, and perhaps a button. */
.lead { display: flex; flex-wrap: wrap; align-items: center; gap: 8px 24px; margin-bottom: 12px }
.lead p { flex: 1 1 20rem }
.picker { width: auto; max-width: 100% }
.lead .primary { min-height: 2.75rem; padding-inline: 20px; font-weight: 600 }
[role="tabpanel"] { padding: 0 }
.two-up { display: grid; grid-template-columns: repeat(auto-fit, minmax(min(max(20rem, 40%), 100%), 1fr)); gap: 14px }

/* Toasts and the keyboard's focus keep clear of the warning that moves aren't saved. */
:root:has(.unsaved) { scroll-padding-bottom: 7rem }
.toasts.lifted { --toasts-inset: 1rem 1rem auto auto }

/* A gene has the same colors on a body and on a strand. */
.form-bare { --skin: #eadcf8; --marks: #a37ad6 }
.form-legs { --skin: #bf98ee; --marks: #5d2ba0 }
.form-bud { --skin: #8d55d3; --marks: #f0e4ff }
.form-part { --skin: #55238f; --marks: #dcc2fb }
.pattern-zigzag { --growth: #ffd9a8 }
.pattern-wave { --growth: #7fdbe6 }
.pattern-spot { --growth: #ffe14d }

@media (prefers-reduced-motion: reduce) {
  * { animation: none !important; transition: none !important }
}

/* A high-contrast theme changes what's behind an SVG, but not the fill of its words. */
@media (forced-colors: active) {
  svg text { fill: CanvasText !important }
}

@media (max-width: 480px) {
  [role="tablist"] { gap: 0; justify-content: space-between }
  [role="tab"] { font-size: 0.875rem }
}
