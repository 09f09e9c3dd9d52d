.picture {
  display: grid;
  flex: none;
  place-items: center;
  width: var(--picture-size, 2.75rem);
  height: var(--picture-size, 2.75rem);
  border-radius: 28%;
  background: light-dark(oklch(94% 0.06 var(--hue)), oklch(33% 0.06 var(--hue)));
  color: light-dark(oklch(45% 0.12 var(--hue)), oklch(86% 0.11 var(--hue)));
}
.picture :global(svg) { width: 55%; height: 55% }

.ladder { --hue: 90 }
.cart { --hue: 245 }
.projector { --hue: 300 }
.sound { --hue: 355 }
.cleaning { --hue: 185 }
.tool { --hue: 50 }
.other { --hue: 140 }

.bar { display: block; height: 0.4rem; overflow: hidden; border-radius: 1rem; background: color-mix(in srgb, currentColor 12%, transparent) }
.bar span { display: block; height: 100%; border-radius: inherit; background: var(--bar-color, var(--primary)) }
