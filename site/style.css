@import "stet/look";

@palette { color: #2468c4; gray: warm }

:root {
  --radius: 12px;
  --font-sans: ui-rounded, "SF Pro Rounded", "Nunito", "Varela Round", system-ui, sans-serif;
  --ink: #2b2622;
  --good: light-dark(#17803f, #4ade80);
  --bad: light-dark(#d3271a, #ff7b6e);
}

/* The picture takes the height that the controls leave, but always shows 20 m of the yard. */
#scene {
  display: block;
  width: 100%;
  height: min(max(100dvh - 320px, 300px), 41vw);
  touch-action: none;
  user-select: none;
}

#scene text { font-weight: 800; text-anchor: middle; }

.for-drive { --lever: #1f9d55; }
.for-boom { --lever: #8b5cf6; }
.for-stick { --lever: #0f8fd8; }
.for-bucket { --lever: #ec4899; }

.panels {
  display: grid;
  grid-template-columns: 1.25fr 1fr 1fr;
  gap: 0.75rem;
  max-width: 90rem;
  margin: 0 auto;
  padding: 0 0.75rem 0.75rem;
}

.panel {
  display: grid;
  align-content: start;
  gap: 0.3rem;
  min-width: 0;
  padding: 0.5rem 0.9rem 0.7rem;
  border: 1px solid var(--border);
  border-radius: 16px;
  background: var(--card);
}

.panel > header { display: flex; align-items: center; justify-content: space-between; min-height: 2rem; }
.panel h2 { margin: 0; font-size: 1.05rem; font-weight: 800; }

.for-big_bucket { --tool: #f58634; }
.for-small_bucket { --tool: #2fb8a6; }
.for-breaker { --tool: #b06ad9; }
.for-drill { --tool: #8cc63f; }
