.story {
  position: relative;
  display: flex;
  flex-direction: column;
  gap: 0.9rem;
  padding: 1.1rem 1.5rem 1.5rem;
  overflow-y: auto;
  outline: none;
  scrollbar-color: #4a4370 transparent;
}

.story :is(p, h2, h3, ul, dl, dd) { margin: 0 }
.story ul { padding: 0; list-style: none }
.story section { display: grid; gap: 0.5rem }

.book, .story h3 {
  color: var(--faint);
  font: 600 0.7rem/1.4 var(--font-sans);
  letter-spacing: 0.16em;
  text-transform: uppercase;
}

.recital { font-size: 0.8rem; font-weight: 600; line-height: 1.55; letter-spacing: 0.08em; word-spacing: 0.15em }
.recital:empty { display: none }
.recital span { color: hsl(var(--hue) 100% 84%); text-shadow: 0 0 10px hsl(var(--hue) 100% 55%) }
.recital .given { opacity: 0.55; text-shadow: none }

.verse { font: 1.08rem/1.48 var(--font-serif); animation: dawn 0.7s }
.verse h2 { font: 400 1.95rem/1.12 var(--font-serif); letter-spacing: -0.01em; text-shadow: 0 0 24px #ff5fa880 }
.lapsed { color: var(--faint); font-style: italic }
.lapsed del { text-decoration-color: #ff5fa8 }

@keyframes dawn { from { opacity: 0; translate: 0 0.4rem } }

.telling { display: grid; gap: 0.9rem }
.scene { font: 1.02rem/1.42 var(--font-serif); animation: dawn 0.7s }
.scene h3 { color: var(--alive) }

.offers { display: grid; grid-template-columns: repeat(auto-fit, minmax(max(10.5rem, 40%), 1fr)); gap: 0.35rem }
.answers { outline: none; scroll-margin: 0.25rem }
.offer { position: relative; margin: 0 }

.offer > .plain {
  display: flex;
  flex-direction: column;
  align-items: start;
  gap: 0.2rem;
  width: 100%;
  height: 100%;
  padding: 0.4rem 0.6rem;
  border: 1px solid #6c5fa8;
  border-radius: 0.6rem;
  background: #221c44;
  text-align: left;
  transition: background 0.3s, border-color 0.3s;
}

.offer > .plain:has(.held) { border-color: #b3924a }
.offer > .plain:enabled:hover { background: #352b68 }
.offer > .plain:disabled { border-color: var(--line); background: none; color: var(--faint); opacity: 1 }
.offer.bursts > .plain { border-color: var(--alarm); background: #35141f }
.offer.jams > .plain { border-color: var(--jam) }
.offer strong { font: 400 1rem/1.15 var(--font-serif) }
.offer small { margin-top: auto; color: var(--faint); font: 0.75rem var(--font-sans) }
.offer.bursts small { color: var(--alarm) }
.offer.jams small { color: var(--jam) }
.offer .objection { color: #e8b48a }
.offer :is(.impression, .objection) { font: 0.75rem var(--font-sans) }
.offer .impression b { color: var(--regard); font-weight: 600 }
.offer > .plain:disabled .impression b { color: inherit }
.offer .out-of-reach { color: var(--out-of-reach); font: 0.75rem var(--font-sans) }
.offer .price { color: #e6d3a3; font: 0.75rem var(--font-sans) }
.offer .belief { padding-block: 0; font-size: 0.65rem }
.offer .hint { position: absolute; right: 0; bottom: 0; padding: 0.4rem 0.6rem; font: 0.75rem var(--font-sans) }
.offer:has(.hint) small { padding-right: 1.8rem }
.belief.forfeit { text-decoration: line-through }

.story .exits { margin-top: auto }
.exits .offer > .plain:not(:hover, :has(.held)) { border-color: var(--line); background: none }

.story .finale { gap: 0.9rem }
.finale .book { color: var(--gold) }
.farewell { padding-left: 0.8rem; border-left: 2px solid var(--regard) }
.finale .row { font: 0.9rem var(--font-sans) }

.guide { display: grid; gap: 0.6rem; padding: 0; color: #c5bedd; font-size: 0.9rem; list-style: none }
.story .guide { margin-top: auto }
.guide li { margin: 0 }
.guide b { color: var(--alive) }

.omen p { display: flex; flex-wrap: wrap; align-items: center; gap: 0.35rem; color: var(--faint) }
.omen .friends { color: var(--regard) }
.omen.out-of-reach h3 { color: var(--out-of-reach) }

.story :is(.omen, .ledger) { padding-top: 0.9rem; border-top: 1px solid var(--line); font-size: 0.85rem }
.ledger dl { display: block }
.ledger dt { margin: 0; color: var(--ink); font-weight: 400 }
.story .ledger dd { margin-bottom: 0.4rem; color: var(--faint); font-size: 0.72rem; letter-spacing: 0.06em }
