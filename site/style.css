@import "stet/look";

@palette { color: #e9b872; gray: neutral }

:root {
  color-scheme: dark;
  --font-heading: "Iowan Old Style", "Palatino Linotype", Palatino, Georgia, "Liberation Serif", serif;
  --night: #14111b;
  --panel: #1f1b29;
  --edge: #383145;
  --ivory: #f5eee1;
  --faint: #aaa1b8;
  --brass: #e9b872;
  --piano-height: clamp(3.5rem, min(8vw, 13vh), 9rem);
}

body {
  background: radial-gradient(90% 55% at 50% 38%, #2a2138, transparent) var(--night);
  color: var(--ivory);
}

/* Each pad has a color, which its threads and its notes share. They warm from low to high. */
.pad-0 { --silk: #a996ff }
.pad-1 { --silk: #6fb1ff }
.pad-2 { --silk: #4fd6e0 }
.pad-3 { --silk: #6fe0a0 }
.pad-4 { --silk: #d3e265 }
.pad-5 { --silk: #ffc857 }
.pad-6 { --silk: #ff9760 }
.pad-7 { --silk: #ff7396 }

/* On a phone the keys are at the bottom of the window, so a toast goes over the title instead. */
.toasts { --toasts-inset: 0.25rem auto auto 0.5rem; width: 19rem }
.toast { margin-top: 0; padding-block: 0.125rem }
