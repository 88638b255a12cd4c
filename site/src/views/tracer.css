.track { fill: var(--tone); opacity: 0.55 }
.stem { stroke: var(--tone); stroke-width: 3 }

.scrubber { position: relative; display: grid; grid-template-columns: var(--lane-columns); align-items: center; line-height: 1.3 }
.scrubber small { display: block; font-size: 0.75rem; color: var(--muted-foreground) }

/* The chart draws the track. The slider overhangs it by half a thumb, so their days line up. */
input {
  appearance: none;
  width: calc(100% + 24px);
  max-width: none;
  height: 100%;
  margin: 0 -12px;
  padding: 0;
  border: 0;
  background: none;
  cursor: ew-resize;
}

input::-webkit-slider-runnable-track { height: 24px; background: none }
input::-moz-range-track { background: none }
input::-moz-range-progress { background: none }

input::-webkit-slider-thumb {
  appearance: none;
  width: 24px;
  height: 24px;
  margin: 0;
  border: 4px solid var(--card);
  border-radius: 50%;
  background: var(--tone);
  box-shadow: 0 0 0 2px var(--tone), 0 2px 8px #0005;
}

input::-moz-range-thumb {
  width: 16px;
  height: 16px;
  border: 4px solid var(--card);
  border-radius: 50%;
  background: var(--tone);
  box-shadow: 0 0 0 2px var(--tone), 0 2px 8px #0005;
}

footer, .what-if { display: flex; flex-wrap: wrap; align-items: center; gap: 0.5rem; margin: 0 }
footer { min-height: 2rem; justify-content: space-between }

@media (width < 40rem) {
  .scrubber { font-size: 0.8rem }
  .scrubber div { padding-inline-end: 0.75rem }
  .scrubber small { display: none }
}
