@import "stet/look";

@palette { color: #0f5d63; gray: warm }

/* Amber always means money that's spent on waiting, and green means money that's saved. */
:root {
  --font-heading: "Iowan Old Style", Charter, Georgia, "Liberation Serif", serif;
  --radius: 8px;
  --desk: #f5f1e8;
  --work: #14484e;
  --on-work: #fff;
  --hold: #fbc75c;
  --on-hold: #5c3a00;
  --hold-text: #9a5800;
  --saving: #1d7444;
  --unavailable: #c8503c;
  --hatching: repeating-linear-gradient(-45deg, #d9604a77 0 1.5px, #d9604a14 1.5px 6px);

  /* These are a stripboard's customary colors. */
  --interior-day: #fffefb;
  --exterior-day: #fdf6c6;
  --interior-night: #dbe9fb;
  --exterior-night: #d9f0d9;
  --strip-edge: #0002;
  --dark-days: #0000000d;
}

@media screen and (prefers-color-scheme: dark) {
  :root {
    --desk: #151412;
    --work: #8fd0d2;
    --on-work: #0b2326;
    --hold: #b9791a;
    --on-hold: #1c1200;
    --hold-text: #f6bd55;
    --saving: #6fd39a;
    --unavailable: #ef8672;
    --interior-day: #2e2c29;
    --exterior-day: #45401c;
    --interior-night: #213650;
    --exterior-night: #1f3d28;
    --strip-edge: #fff2;
    --dark-days: #0005;
  }
}

/* The strips, the key and the printout all take a setting's color from here. */
[data-setting=interior_day] { --setting-color: var(--interior-day) }
[data-setting=exterior_day] { --setting-color: var(--exterior-day) }
[data-setting=interior_night] { --setting-color: var(--interior-night) }
[data-setting=exterior_night] { --setting-color: var(--exterior-night) }

html, body { background: var(--desk) }

.page {
  display: grid;
  grid-template-columns: minmax(0, 1fr);
  gap: 16px;
  max-width: 1440px;
  margin: 0 auto;
  padding: 16px 24px 48px;
}

.panel {
  background: var(--card);
  border: 1px solid var(--border);
  border-radius: 12px;
  box-shadow: 0 1px 2px #0000000d;
}

.eyebrow {
  margin: 0;
  color: var(--muted-foreground);
  font-size: 0.72rem;
  font-weight: 600;
  letter-spacing: 0.08em;
  text-transform: uppercase;
}

dialog h2, dialog p { margin: 0 }
dialog footer { display: flex; flex-wrap: wrap; justify-content: end; gap: 8px }
dialog .remove { margin-right: auto; color: var(--destructive) }
dialog .pair { display: grid; grid-template-columns: repeat(2, minmax(0, 1fr)); align-items: start; gap: 12px }

/* The notice of a lost date is a toast whose button has no label. */
.toast button:empty { display: none }

@media (max-width: 700px) {
  .page { gap: 12px; padding: 12px 10px 40px }
}

@page { size: landscape; margin: 10mm }

@media print {
  html, body { background: #fff }
  .page { display: block; max-width: none; padding: 0 }
  .page > :not(.printout) { display: none !important }
}
