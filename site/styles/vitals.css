.vitals {
  display: grid;
  grid-template: auto auto 1fr / 13.5rem minmax(0, 1fr);
  gap: 0 1.8rem;

  /* There's room to spare, so that the picture seldom shifts as beliefs come and go. */
  min-height: 9rem;
  padding: 0.55rem 1.4rem 0.3rem;
  border-top: 1px solid var(--line);
}

.vitals h2 {
  margin: 0 0 0.35rem;
  color: var(--faint);
  font: 600 0.7rem var(--font-sans);
  letter-spacing: 0.16em;
  text-transform: uppercase;
}

.vitals p { margin: 0; color: var(--faint); font-size: 0.85rem }

.cue { display: flex; grid-column: 1 / -1; align-items: center; gap: 0.5rem; margin-bottom: 0.5rem }

/* It overhangs its row, so that the picture doesn't shift when it comes. */
.show-answers { flex: none; margin-block: -1rem; border-color: var(--alive); color: var(--alive) }

/* A long forecast spills upward, since resizing the picture would move its place from the pointer. */
.vitals .prompt {
  position: relative;
  display: flex;
  flex: 1;
  flex-direction: column;
  justify-content: flex-end;
  height: 1lh;
  color: var(--ink);
  font: italic 1.08rem/1.3 var(--font-serif);
  text-align: center;
  text-shadow: 0 0 4px var(--night), 0 0 8px var(--night);
  pointer-events: none;
}

.vitals .prompt.alarm { color: var(--alarm) }
.vitals .jam { color: var(--jam) }
.vitals .news { margin-top: 0.3rem; color: #e6d3a3; font-family: var(--font-serif); line-height: 1.25 }
.news strong { font-size: 0.95rem }

.gauge { --skin: var(--alive) }
.gauge.taut { --skin: var(--alarm) }
.gauge em { color: var(--skin) }

.ticks { display: flex; align-items: center; gap: 2px; height: 1.3rem; margin-bottom: 0.35rem }

.ticks span {
  flex: 1;
  height: 100%;
  border-radius: 3px;
  background: var(--skin);
  box-shadow: 0 0 8px -1px var(--skin);
  transition: height 0.5s, background 0.5s;
}

.ticks .used { height: 2px }

.standings { display: flex; flex-wrap: wrap; align-content: start; gap: 0 0.7rem; margin: 0; padding: 0; list-style: none }
.standings li { margin: 0; color: var(--faint); font-size: 0.8rem; line-height: 1.3 }
.standings b { color: var(--regard); font-weight: 600 }

.beliefs { grid-area: 2 / 2 / span 2 }
.beliefs ul { display: flex; flex-wrap: wrap; gap: 0.3rem; margin: 0; padding: 0; list-style: none }
.half { display: flex; flex-wrap: wrap; align-items: center; gap: 0.15rem 0.3rem; width: 100%; margin-bottom: 0.15rem }
.half h3 { margin: 0; font: 0.75rem var(--font-sans) }
.beliefs .half ul { display: contents }

.belief {
  margin: 0;
  padding: 0.1rem 0.55rem;
  border: 1px dashed #6d6490;
  border-radius: 1rem;
  color: var(--faint);
  font: 600 0.7rem/1.6 var(--font-sans);
  letter-spacing: 0.06em;
  white-space: nowrap;
}

.belief.held {
  border: 1px solid var(--gold);
  background: #ffd36b1c;
  box-shadow: 0 0 10px -3px var(--gold);
  color: var(--gold);
}
