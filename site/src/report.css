.report {
  --tone: var(--faint);
  display: grid;
  grid-template-columns: minmax(0, 1fr);
  gap: 10px;
  padding: 14px 16px;
  border: 1px solid var(--tone);
  border-radius: 14px;
  background: var(--panel);
  scroll-margin: 12px;
}
.passed { --tone: var(--good) }
.refused { --tone: var(--bad) }
h3 {
  display: flex;
  align-items: center;
  gap: 8px;
  margin: 0;
  color: var(--tone);
  font: 700 1.4rem/1.2 var(--font-heading);
}
p { margin: 4px 0 0 }

form { display: grid; grid-template-columns: minmax(0, 1fr) auto; gap: 6px }
input { width: 100%; min-width: 0 }

.sending { display: grid; grid-template-columns: 1fr 1fr; gap: 6px; scroll-margin: 28px }
.sending p, .sending input { grid-column: span 2 }
.sending p { margin: 0; color: var(--prose); font-size: 0.9rem; white-space: pre-wrap; overflow-wrap: anywhere }
.sending input { color: var(--faint) }
