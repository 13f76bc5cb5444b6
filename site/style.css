@import "stet/look";

@palette { color: #2468c4; gray: warm }

:root {
  --radius: 12px;
  --font-sans: ui-rounded, "SF Pro Rounded", "Nunito", "Varela Round", system-ui, sans-serif;
  --ink: #2b2622;
  --strip-height: 3.2rem;
  --tag-height: 1.7rem;
  --good: light-dark(#17803f, #4ade80);
  --bad: light-dark(#d3271a, #ff7b6e);
}

/* The picture's height follows from its viewBox, which picture/camera.stet fits to the window. */
#scene {
  display: block;
  width: 100%;
  touch-action: none;
  user-select: none;
}

#scene text { font-weight: 800; text-anchor: middle; }

/* The digger's body and its knobs swing round together. */
.swinging.backward { transform: scaleX(-1); }

@media (prefers-reduced-motion: no-preference) {
  .swinging { transition: transform 450ms ease-in-out; }
}

.for-drive { --lever: #1f9d55; }
.for-boom { --lever: #8b5cf6; }
.for-stick { --lever: #0f8fd8; }
.for-bucket { --lever: #ec4899; }

.panels {
  display: grid;
  grid-template-columns: repeat(auto-fit, minmax(min(100%, 22rem), 1fr));
  gap: 0.75rem;
  max-width: 90rem;
  margin: 0 auto;
  padding: 0 0.75rem 0.75rem;
}

/* These panels are disabled on the road, where the Scales panel's switch still works. */
.panels > fieldset { display: contents; }

@media (min-width: 740px) and (max-width: 1103px) {
  .panels > .panel:last-child { grid-column: 1 / -1; }
}

.tagged { position: relative; }

/* In a narrow window (narrow.stet) the picture and the axles stay in view while the controls scroll
   under them, and panels/coach.css keeps the message just below. */
@media (max-width: 699px) and (min-height: 600px) {
  .stage { position: sticky; top: 0; z-index: 1; }

  :root {
    /* These are the constants of the same names in picture/camera.stet and picture/headroom.stet. */
    --usual-height: 8300;
    --least-width-if-narrow: 14200;
    --room-for-controls: 335px;

    --picture-height: min(
      100vw * var(--usual-height) / var(--least-width-if-narrow),
      100dvh - var(--room-for-controls)
    );
    --stage-height: calc(var(--tag-height) + var(--picture-height) + var(--strip-height));
    scroll-padding-top: calc(var(--stage-height) + 6.5rem);
  }
}

.panel {
  display: grid;
  align-content: start;
  gap: 0.3rem;
  min-width: 0;
  padding: 0.5rem 0.9rem 0.7rem;
  border: 1px solid var(--border);
  border-radius: 16px;
  background: var(--card);
}

.panel > header {
  display: flex;
  align-items: center;
  justify-content: space-between;
  min-height: 2rem;
}

.panel h2 { margin: 0; font-size: 1.05rem; font-weight: 800; }

.for-big_bucket, #outline-big_bucket { --tool: #f58634; }
.for-small_bucket, #outline-small_bucket { --tool: #2fb8a6; }
.for-breaker, #outline-breaker { --tool: #b06ad9; }
.for-drill, #outline-drill { --tool: #8cc63f; }

/* Each place has its own landscape. */
#scene {
  --bank: color-mix(in srgb, var(--verge) 85%, #333);
  --sky-top: #6cc3f2;
  --sky-bottom: #dff4fd;
  --sun: #ffe680;
  --cloud: white;
  --far: #b5dfc0;
  --near: #97d18a;
  --leaves: #6fb56e;
  --verge: #7fc363;
  --yard: #d6d0c4;
  --halo: #fffb;
  --halo-width: 40px;
}

#scene.at-beach {
  --sky-top: #45b8ee;
  --far: #6fcbe3;
  --near: #f6e5b4;
  --leaves: #58b778;
  --verge: #f0d795;
}

#scene.at-school {
  --sky-top: #8fbdf5;
  --far: #c5d6c4;
  --near: #c9d68b;
  --leaves: #eba55a;
  --verge: #a9c465;
}

#scene.at-quarry {
  --sky-top: #f7ab72;
  --sky-bottom: #ffedcb;
  --sun: #fff6d6;
  --cloud: #ffe9d2;
  --far: #e5b797;
  --near: #d6a47c;
  --leaves: #b98a6a;
  --verge: #c99b68;
}

#scene.at-mountain {
  --sky-top: #86b4e0;
  --far: #a9bfdb;
  --near: #e6eff8;
  --leaves: #6aa396;
  --verge: #f7fbff;
}

#scene.at-dinosaur {
  --sky-top: #2b3577;
  --sky-bottom: #b58cc2;
  --sun: #fff8dd;
  --cloud: #ffffff1f;
  --far: #8571b0;
  --near: #7a659c;
  --leaves: #63528a;
  --verge: #8b7396;
  --yard: #b3abb8;

  /* The dotted line is as dark as this sky, so it gets a pale band to stand on. */
  --halo: #f4f0ff;
  --halo-width: 130px;
}

[role="tabpanel"] { margin: 0; padding: 0; }
