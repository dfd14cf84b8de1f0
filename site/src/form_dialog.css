/* Four buttons, as an existing day has, don't fit on one line. */
footer:has(> :global(:nth-child(4))) { display: grid; grid-template-columns: 1fr 1fr }
footer:has(> :global(:nth-child(4))) :global(.remove) { margin-right: 0 }
