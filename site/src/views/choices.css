.compass, .landmarks { display: grid; grid-template-columns: repeat(3, minmax(0, 1fr)); gap: 0.35rem 0.3rem; }
label { display: flex; flex-direction: column; gap: 0; margin: 0; font-size: 0.8rem; line-height: 1.15; }
.place, .landmark span { text-transform: capitalize; }
select { width: 100%; min-width: 0; height: 2.5rem; min-height: 0; padding-block: 0; padding-left: 0.5rem; font-size: 1rem; }
select:disabled { opacity: 1; border-style: dashed; background: none; box-shadow: none; color: var(--faded); }

/* A reason's room is kept for it, so that nothing moves as one comes and goes. */
small { min-height: 1.1em; margin: 0; font-size: 0.69rem; font-weight: 400; line-height: 1.1; color: var(--faded); }

.landmarks { grid-auto-rows: minmax(3.3rem, auto); margin-top: 0.5rem; }
.landmark { position: relative; justify-content: center; align-items: center; padding: 0 0.15rem; border: 1px solid #a68d5f; border-radius: var(--radius); background: white; text-align: center; cursor: pointer; }
.landmark span { display: flex; align-items: center; gap: 0.25rem; font-size: 0.875rem; }
.landmark svg { width: 1.5rem; stroke: #2d3128; stroke-width: 0.7; stroke-linejoin: round; }
.landmark small:empty { display: none; }
.landmark:has(:checked) { border-color: var(--red); box-shadow: inset 0 0 0 2px var(--red); }
.landmark:has(:focus-visible) { outline: 2px solid var(--blue); outline-offset: 1px; }
.landmark:has(:disabled) { border-style: dashed; background: none; color: var(--faded); cursor: not-allowed; }
.landmark:has(:disabled) svg { opacity: 0.45; }
