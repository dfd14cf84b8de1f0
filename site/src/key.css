ul { display: flex; flex-flow: var(--key-flow, column); gap: 2px 18px; margin: 0; padding: 0; color: var(--muted-foreground); font-size: 0.75rem; list-style: none }
li { display: flex; align-items: center; gap: 8px; margin: 0 }
.letters { display: block }
b { color: var(--foreground) }

.sample { display: grid; place-items: center; width: 26px; height: 17px; border-radius: 4px; font-size: 0.65rem; font-weight: 700; line-height: 1 }
.work { background: var(--work); color: var(--on-work) }
.hold { background: var(--hold); color: var(--on-hold) }
.released { border: 1px solid; color: var(--saving) }
.unavailable { background: var(--hatching) }

.settings { flex-wrap: wrap; gap: 0 6px; max-width: var(--key-settings-width, none) }
.setting { display: flex; align-items: center; gap: 4px; min-width: 4.1rem }
.color { width: 13px; height: 13px; border: 1px solid var(--input); border-radius: 2px; background: var(--setting-color) }
