.booth-sign {
  display: inline-block;
  min-inline-size: 3rem;
  padding: 0.2rem 0.5rem;
  border: 2px solid var(--foreground);
  border-radius: 6px;
  font-weight: 700;
  text-align: center;
}

@media print {
  /* The first of these is the Shell's header. */
  :global(header):has(+ :global(main) > .shortlist),
  header:has(~ .shortlist) button,
  .shortlist :global(button) { display: none }

  /* The screen's fixed widths would leave the pitch almost nothing. These go by StopTable's headings. */
  .shortlist :global(table) { table-layout: fixed; inline-size: 100%; min-inline-size: 0; font-size: 0.85rem }
  .shortlist :global(th[aria-label=Booth]) { inline-size: 15% }
  .shortlist :global(th[aria-label=Exhibitor]) { inline-size: 22% }
  .shortlist :global(th[aria-label=Pitch]) { inline-size: 42% }
  .shortlist :global(th[aria-label=Category]) { inline-size: 21% }

  /* Each heading's words are inside its sort button. */
  .shortlist :global(th)::before { content: attr(aria-label) }
  .shortlist :global(tr) { break-inside: avoid }
  .shortlist :global(td) { vertical-align: top }
  .shortlist :global(.badge),
  .shortlist .booth-sign {
    display: block;
    margin: 0;
    padding: 0.15rem 0;
    border: 0;
    background: none;
    line-height: inherit;
    text-align: start;
    white-space: normal;
    overflow-wrap: anywhere;
  }
}
