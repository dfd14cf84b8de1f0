.strip {
  display: grid;
  grid-template: 28px 96px / 100%;
  border: 1px solid var(--strip-edge);
  border-radius: 6px;
  background: var(--setting-color);
  color: var(--foreground);
}

.strip:hover { border-color: var(--input) }

.strip.lifted { border-color: var(--primary); box-shadow: 0 6px 14px #0004; translate: 0 -6px }
.strip.at-fault { border-color: var(--unavailable); background: var(--unavailable); color: var(--on-work) }
.at-fault .pin[aria-pressed=true] { color: inherit }
.moved { box-shadow: inset 0 3px var(--saving) }

@media (prefers-reduced-motion: no-preference) {
  .moved { animation: slide 0.6s cubic-bezier(0.2, 0.8, 0.2, 1) }
}

@keyframes slide {
  from { translate: calc(var(--shift) * (100% + 4px)) }
}

button { display: flex; justify-content: center; min-height: 0; padding: 0; background: none }

.pin { align-items: center; opacity: 0.3 }
.pin:hover, .pin:focus-visible { opacity: 0.8 }
.pin[aria-pressed=true] { color: var(--unavailable); opacity: 1 }
.pin[aria-pressed=true] :global(svg) { fill: currentColor }

.label { align-items: end; padding-bottom: 8px; cursor: grab }
.lifted .label { cursor: grabbing }

.strip:has(.sign) { position: relative }
.sign { position: absolute; top: -6px; display: grid; place-items: center; width: 17px; height: 17px; border-radius: 50%; background: var(--work); color: var(--on-work); pointer-events: none }
.sign :global(svg) { width: 11px; height: 11px }
.is-closed { left: -2px }
.follows { right: -2px }

.dark-strip { display: flex; align-items: end; justify-content: center; height: 126px; padding-bottom: 8px; border: 1px dashed var(--input); border-radius: 6px; background: var(--dark-days) }
.dark-strip span { color: var(--muted-foreground); font-style: italic; writing-mode: vertical-rl; rotate: 180deg }

.name {
  max-height: 88px;
  overflow: hidden;
  font-weight: 600;
  text-overflow: ellipsis;
  white-space: nowrap;
  writing-mode: vertical-rl;
  rotate: 180deg;
}
