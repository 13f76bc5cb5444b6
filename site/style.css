@import "stet/look";

@palette { color: #2468c4; gray: warm }

:root {
  --radius: 12px;
  --font-sans: ui-rounded, "SF Pro Rounded", "Nunito", "Varela Round", system-ui, sans-serif;
  --ink: #2b2622;
}

/* The picture takes the height that the controls leave, but always shows 20 m of the yard. */
#scene {
  display: block;
  width: 100%;
  height: min(max(100dvh - 320px, 300px), 41vw);
  touch-action: none;
  user-select: none;
}

#scene text { font-weight: 800; text-anchor: middle; }
