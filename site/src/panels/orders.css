section { display: flex; flex-direction: column; gap: 8px; min-height: 0; padding: 12px; background: var(--board); border: 4px solid #a5733f; border-radius: var(--radius); color: var(--paper) }
section > * { flex: none; margin-block: 0 }
header { display: flex; align-items: start; justify-content: space-between; margin: -6px -6px -6px 0 }
header h2 { margin: 0; padding-block: 6px }

/* app.css limits the panel's height. The heading and the take-back keep theirs, and these two scroll.
   Their padding is for the ring round whatever has the focus. */
.question, .spoons { display: grid; grid-auto-rows: max-content; margin: -4px; padding: 4px; overflow-y: auto; scroll-padding: 4px }

/* The question shrinks 1000 times as readily as the offer. So in effect the routes scroll first, and
   the spoonfuls only once the question is as low as it may go. */
.question { flex: 0 1000 auto; gap: 8px }
.question:has(.choice, .just-go, .refusal) { min-height: var(--question-least) }

/* That's one route's height, which leaves room for a lone spoonful. Several spoonfuls can scroll, so
   the question then keeps enough for its prompt and the whole of its first route. */
section { --one-route: 3.75rem; --question-least: var(--one-route) }
section:has(.spoons > * + *) { --question-least: 6.75rem }

h2 { font-size: 1.02rem; line-height: 1.45 }
h2 b { padding: 2px 7px; background: var(--coat); border-radius: 6px; color: white; white-space: nowrap }
p { margin: 0; font-size: 0.86rem; line-height: 1.35 }
.prompt { color: #d5e7da }

ol { display: grid; gap: 6px; margin: 0; padding: 0; list-style: none }
ol:empty { display: none }
li { margin: 0 }

.choice {
  display: grid;
  grid-template-columns: minmax(0, 1fr) auto;
  align-items: center;
  gap: 0 8px;
  width: 100%;
  padding: 7px 10px;
  background: var(--paper);
  border-radius: 8px;
  color: var(--ink);
  font-size: 0.88rem;
  line-height: 1.25;
  text-align: start;
}

.choice.previewed { background: var(--custard) }
.choice:focus-visible, .offer button:focus-visible, .just-go:focus-visible { outline-color: white }
.ends { grid-area: 1 / 2 / span 2; font-size: 1.05rem; font-weight: 700; text-align: end }
.ends small { display: block; color: inherit; font-size: 0.7rem; font-weight: 400 }
.directions, .caution { font-size: 0.78rem }
.caution { grid-column: span 2; color: #9c2018; font-weight: 700 }

.refusal { display: grid; grid-template-columns: auto 1fr; gap: 7px; color: #ffc9bf }

.offer { flex: initial; display: grid; grid-template: auto minmax(0, 1fr) / 1fr auto; align-items: center; min-height: 0; padding-top: 8px; border-top: 1px solid #ffffff40 }
.offer .prompt, .not-now { margin-bottom: 6px }

/* Only a docked rescue is in anyone's way, so app.css shows this on a small screen. */
.not-now { display: none; min-height: 24px; color: var(--custard); font-size: 0.85rem }

.spoons { grid-area: 2 / 1 / auto / -1; align-self: stretch; grid-template-columns: repeat(auto-fit, minmax(8rem, 1fr)); gap: 6px }
.spoons button { padding: 2px 8px; line-height: 1.15; white-space: normal; background: color-mix(in srgb, var(--soup) 45%, white); border: 0; color: var(--ink); font-size: 0.88rem; font-weight: 700 }
.just-go { justify-self: start; border: 1px solid currentColor; color: var(--paper); font-size: 0.85rem }
.take-back { align-self: start; display: flex; align-items: center; gap: 5px; color: var(--custard); font-size: 0.85rem }
.dismiss { flex: none; color: var(--paper) }
.dismiss:hover, .just-go:hover { background: #ffffff24 }

/* In a low window, the room goes to what can be pressed, and the routes have no prompt. */
@media (max-height: 460px) {
  section { gap: 6px; padding: 6px 8px; border-width: 2px }
  h2 { font-size: 0.9rem }
  ol { grid-template-columns: repeat(auto-fit, minmax(min(19rem, 100%), 1fr)) }
  li { display: grid }
  section:has(.choice) .prompt { display: none }
  .question { --question-least: var(--one-route) }
  .offer { padding-top: 0; border-top: 0 }
  .spoons { gap: 4px }
  .spoons button { min-height: 36px; gap: 4px; padding-inline: 4px; font-size: 0.8rem }
}

/* There's no room for the take-back under both an offer and the routes, which the header begins. */
@media (max-width: 500px) and (max-height: 360px) {
  header ~ .offer ~ .take-back { display: none }
}

@media (forced-colors: active) {
  .choice.previewed { padding: 4px 7px; border: 4px solid Highlight }
}
