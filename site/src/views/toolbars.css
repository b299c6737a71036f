header {
  display: flex;
  align-items: center;
  gap: 0.25rem;
  padding: 0.5rem 1rem;
}

h1 {
  margin: 0 auto 0 0;
  padding-top: 0.6rem;
  font-size: 1.35rem;
  white-space: nowrap;
}

h1 span {
  display: inline-block;
  color: var(--primary);
  scale: 1 1.8;
  transform-origin: 50% 78%;
}

footer {
  display: flex;
  flex-wrap: wrap;
  justify-content: center;
  gap: 0 min(1.5rem, 1.6vw);
  padding-inline: 0.5rem;
}

.crayons { display: flex; min-width: 0; height: 5rem; overflow: clip }
.crayons button { flex-shrink: 1; width: 2.4rem; padding: 0 0.25rem; outline-offset: -3px }
.crayons svg { width: 100%; height: 5.2rem; translate: 0 1.9rem; transition: translate 0.15s }
.crayons button:hover svg { translate: 0 1.4rem }
.crayons button[aria-pressed="true"] svg { translate: 0 0.4rem }

.tools { display: flex; gap: 0.25rem; padding-block: 0.5rem }

.tools button {
  display: grid;
  place-content: center;
  justify-items: center;
  gap: 0.2rem;
  min-width: 4.25rem;
  height: 4rem;
  padding: 0 0.5rem;
  border-radius: var(--radius);
  background: #f4ead6;
  font-size: 0.85rem;
  font-weight: 600;
  line-height: 1.1;
  text-align: center;
}

.tools :global(svg) { width: 1.5rem; height: 1.5rem }
.switches button { background: none }
.tools button:hover { background: #ecdfc4 }
.tools button[aria-pressed="true"] { background: var(--ink); color: white }
.switches button[aria-pressed="true"] { background: #ffe08a; color: var(--ink) }

.pick-bar {
  position: absolute;
  grid-row: 2;
  justify-self: center;
  display: flex;
  gap: 0.4rem;
  pointer-events: none;
}

.pick-bar button, #level {
  min-height: 2.6rem;
  border: 1px solid #27466b40;
  background: white;
  white-space: nowrap;
  pointer-events: auto;
}

#level {
  position: absolute;
  grid-area: 1 / 1 / 2 / 2;
  align-self: center;
  left: 0.4rem;
  width: var(--level-width);
  height: min(2.6rem, 100%);
  min-height: 0;
  padding: 0;
}

@media (width < 52rem) {
  header button { padding-inline: 0.55rem }
  header button span { position: absolute; width: 1px; overflow: hidden; clip-path: inset(50%) }
}

@media (width < 44rem) {
  header { gap: 0; padding-inline: 0.6rem }
  h1 { font-size: 1.05rem }
  footer { gap: 0 0.2rem; padding-inline: 0.25rem }
  .crayons { flex-basis: 100%; justify-content: center; border-bottom: 2px solid #ecdfc4 }
  .tools { flex: auto; gap: 0.2rem }
  .tools button { flex: auto }
  #level { gap: 0.2rem; font-size: 0.75rem; line-height: 1.05; white-space: normal }
  #level span { width: min-content }
}

/* The title takes two lines, to leave room for the buttons. */
@media (width < 28rem) {
  header { padding: 0.2rem 0.4rem }
  header button { padding-inline: 0.45rem }
  h1 { padding-top: 0; font-size: 0.85rem; line-height: 1.35; white-space: normal; width: 4.6em }
  h1 span { scale: 1 1.3 }
  .pick-bar button { gap: 0.25rem; padding-inline: 0.45rem; font-size: 0.75rem }
  .tools button { width: min-content }
}

@media (width < 67rem) or (height < 32rem) {
  .crayons { height: 3.4rem; align-self: end }
  .crayons svg { translate: 0 1.3rem }
  .tools { padding-block: 0.3rem }
  .tools button { min-width: 2.35rem; height: 3.1rem; padding: 0 0.15rem; font-size: 0.68rem }
}
