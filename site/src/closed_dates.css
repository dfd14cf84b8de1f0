fieldset { display: grid; gap: 8px; min-width: 0; outline: none }
.range { display: grid; grid-template-columns: minmax(0, 1fr) auto minmax(0, 1fr) auto; align-items: center; gap: 6px }
.add { justify-self: start }

/* A phone has no room for a whole date otherwise. */
@media (max-width: 440px) {
  .range { gap: 3px }
  .range input { padding-inline: 4px 0 }
  .range button { width: 24px; min-width: 0 }
}
