/* A large film has thousands of cells, which paint slowly if they're positioned or animated. */
button {
  position: static;
  display: grid;
  grid-template-columns: 100%;
  align-items: center;
  width: 100%;
  height: 41px;
  padding: 0;
  border-radius: 0;
  cursor: cell;
  transition: none;
  outline-offset: -2px;
}

.dark-cell { display: grid; align-items: center; height: 41px; background: var(--dark-days) }

button:focus-visible { position: relative; z-index: 1 }
button.unavailable { background: var(--hatching) }

@media (hover: hover) {
  button:hover { background-color: var(--selected) }
}

.mark { display: grid; place-items: center; font-size: 0.72rem; font-weight: 700; pointer-events: none }
.mark[data-mark=off] { place-self: center; width: 3px; height: 3px; border-radius: 50%; background: var(--accent) }
.mark[data-mark=hold] { height: 18px; margin: 0 -1px; background: var(--hold); color: var(--on-hold) }

.mark[data-mark=work] {
  height: 28px;
  margin: 0 1px;
  border-radius: 6px;
  background: var(--work);
  color: var(--on-work);
}

/* Only a stroke or a drag that hasn't ended can show work on an unavailable date. */
.unavailable .mark[data-mark=work] { background: var(--unavailable) }

.mark[data-mark=released] { display: flex; gap: 3px; color: var(--saving) }

.mark[data-mark=released]::before,
.mark[data-mark=released]::after { content: ""; flex: 1; border-top: 1px solid }

/* A row is taller here if the terms under its name wrap. */
@media (max-width: 700px) {
  button, .dark-cell { height: 100%; min-height: 41px }
}
