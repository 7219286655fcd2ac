@import "stet/look";
@import "./styles/stage.css";
@import "./styles/scenery.css";
@import "./styles/vitals.css";
@import "./styles/story.css";

@palette { color: #ff5fa8; gray: cool }

:root {
  --night: #090816;
  --ink: #ece6f7;
  --faint: #a9a1c4;
  --line: #2c2748;
  --gold: #ffd36b;
  --alive: #7cf5c4;
  --alarm: #ff7468;
  --jam: #7cc8ff;
  --out-of-reach: #d2a8ff;
  --font-serif: "Iowan Old Style", "Palatino Linotype", Palatino, Georgia, "Liberation Serif", serif;
  --font-heading: var(--font-serif);

  /* The picture grows with a large window, so the text does too. */
  font-size: clamp(100%, min(1.1vw, 1.9vh), 150%);
}

[data-standing] { --regard: var(--ink) }
[data-standing=friend] { --regard: #ffb3d9 }
[data-standing=foe] { --regard: #ff9a4d }

body { background: var(--night) }

.epic {
  display: grid;
  grid-template:
    "stage masthead" auto
    "stage story" minmax(0, 1fr)
    "vitals story" auto
    / minmax(0, 1fr) clamp(min(21rem, 42vw), 34vw, 34rem);
  height: 100dvh;
  background: var(--night);
  color: var(--ink);
}

.stage { grid-area: stage }
.vitals { grid-area: vitals }
.story { grid-area: story }
.masthead, .story { border-left: 1px solid var(--line); background: #0f0d20 }

.masthead {
  grid-area: masthead;
  display: flex;
  align-items: center;
  min-height: 3rem;
  padding: 0 0.6rem 0 1.5rem;
  border-bottom: 1px solid var(--line);
}

.masthead h1 { flex: 1; margin: 0; font: italic 400 1.1rem/1.1 var(--font-serif); letter-spacing: 0 }

dialog { border: 1px solid #4a4370; background: #151129 }
dialog h2 { font: 400 1.5rem/1.2 var(--font-serif) }

.gallery { display: grid; grid-template-columns: repeat(auto-fit, minmax(7rem, 1fr)); gap: 0.5rem }
.gallery div { display: block; padding: 0.6rem; border: 1px dashed #4a4370; border-radius: 0.6rem }
.gallery dt { color: var(--faint); font: 1.05rem/1.2 var(--font-serif) }
.gallery dd { margin: 0.3rem 0 0; color: var(--faint); font-size: 0.8rem }
.gallery .found { border: 1px solid var(--gold); background: #ffd36b12 }
.gallery .found dt { color: var(--gold) }

/* On a narrow screen, the picture and its vital signs stay put while the story scrolls below. */
@media (max-aspect-ratio: 1), (max-width: 32rem) {
  .epic {
    grid-template: "masthead" auto "stage" minmax(0, min(80vw, max(46dvh, 14rem))) "vitals" max-content "story" minmax(7rem, 1fr) / minmax(0, 1fr);

    /* A window that's too short for all of them scrolls. */
    min-height: 28rem;
  }

  .masthead { min-height: 2.6rem; border-left: 0 }
  .story { border-top: 1px solid var(--line); border-left: 0 }
}

/* The beliefs get the strip's whole width, or a dozen of them would crowd out everything else. */
@media (max-width: 62rem) {
  .masthead { padding: 0 0.2rem 0 0.9rem }
  .masthead h1 { font-size: 0.98rem }

  /* A touch screen's buttons are 44px square, and five of those would wrap the title. */
  .masthead button { min-width: 0; max-width: 2.2rem }
  .story { padding: 0.8rem 0.9rem }
  .vitals { grid-template: auto auto auto 1fr / minmax(0, 1fr) }
  .cue { margin-bottom: 0.25rem }
  .vitals .prompt { height: 2lh }
  .standings { margin: 0.15rem 0 }
  .beliefs { grid-area: auto }
  .gauge, .beliefs { display: flex; flex-wrap: wrap; align-items: center; align-content: start; gap: 0.15rem 0.25rem }
  .vitals h2 { margin: 0 0.2rem 0 0 }
  .ticks { order: 1; width: 100%; height: 0.4rem; margin: 0 }
  .beliefs ul { display: contents }
  .vitals .news { width: 100%; margin: 0 }
}

@media (max-width: 36rem), (max-height: 32rem) {
  .vitals { min-height: 6.8rem; padding: 0.35rem 0.9rem 0.1rem }
  .vitals .prompt { font-size: 0.9rem; line-height: 1.15 }
  .vitals h2 { font-size: 0.6rem }
  .vitals p { font-size: 0.75rem; line-height: 1.25 }
  .standings li { font-size: 0.7rem; line-height: 1.2 }
  .vitals .belief { padding: 0 0.25rem; font-size: 0.6rem; line-height: 1.35; letter-spacing: 0 }
  .vitals .news { font-size: 0.7rem; line-height: 1.15 }
  .spot text { font-size: 23px }
  .spot .promise { display: none }
  .spot .cost { font-size: 26px; translate: 0 -8px }
  .spot .jam { font-size: 36px; translate: 0 6px }
  .spot.jams .marking { translate: 0 19px; scale: 0.75 }
  .show-answers { width: min-content; padding: 0.15rem 0.5rem; font-size: 0.72rem; line-height: 1.1; white-space: normal }
  .answers { gap: 0.25rem }
  .answers .offer > .plain { gap: 0.1rem; padding: 0.25rem 0.4rem }
  .answers strong { font-size: 0.88rem }
  .answers .offer :is(small, .out-of-reach, .price, .impression, .objection) { font-size: 0.68rem }
  .answers .belief { padding-inline: 0.3rem; font-size: 0.58rem; line-height: 1.4; letter-spacing: 0 }
  .answers .hint { padding: 0.5rem 0.4rem 0.25rem }
  .telling { gap: 0.5rem }
  .recital { font-size: 0.68rem }
  .verse, .scene { font-size: 1rem }
  .verse h2 { font-size: 1.5rem }
}

@media (prefers-reduced-motion: reduce) {
  .epic * { animation: none !important; transition: none !important }
}
