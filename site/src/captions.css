.briefing { position: relative; display: grid; gap: 4px }
.briefing > * { margin: 0 }
.kicker {
  color: var(--safety);
  font-size: 0.78rem;
  font-weight: 700;
  letter-spacing: 0.12em;
  text-transform: uppercase;
}
h2 { font: 700 2.3rem/1.1 var(--font-heading) }
.name { white-space: pre-wrap; overflow-wrap: anywhere }
.advice { padding-top: 4px; color: var(--prose); font-size: 0.98rem; line-height: 1.45 }

/* It keeps its height when it's empty, so that nothing jumps as it comes and goes. */
.commentary {
  min-height: 1.5em;
  margin: 0;
  color: var(--prose);
  font-size: 0.98rem;
  text-align: center;
}

@media (max-width: 640px) {
  .briefing { gap: 2px }
  h2 { font-size: 1.6rem }
  .advice { padding: 0; font-size: 0.9rem; line-height: 1.35 }
  .commentary { min-height: 2.6em; font-size: 0.9rem; line-height: 1.3 }
}
