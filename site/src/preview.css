.preview { flex: 2 auto }
.samples { flex: 1; display: grid; grid-template: minmax(64px, 1fr) minmax(110px, 2fr) / repeat(3, 1fr); gap: 6px }

.sample {
  position: relative;
  display: grid;
  place-items: center;
  padding-top: 14px;
  overflow: hidden;
  border-radius: var(--radius);
  background: light-dark(#1d1838, #0e0d14);
}

.long { grid-column: span 3 }
.sample > span { position: absolute; top: 5px; left: 9px; color: #b3acd9; font-size: 11px }

.box { width: 52px; height: 52px; border-radius: 22%; background: linear-gradient(140deg, #c3b8ff, #7c68ff) }
.outline { border-radius: 22%; outline: 1px dashed #ffffff45; outline-offset: -1px }

.track { position: relative; width: 55%; margin-right: 9% }
.tick { position: absolute; top: -6px; width: 1px; height: 12px; background: #ffffff55 }
.sliding { position: absolute; width: 30px; height: 30px; translate: -50% -50% }

/* The original's box is the larger, so that it still shows when the two keep pace. */
.ghosting { position: absolute; width: 38px; height: 38px; translate: -50% -50%; border: 1px dashed #ffffff99; background: #ffffff26 }

.phone {
  position: relative;
  height: min(84%, 150px);
  aspect-ratio: 0.56;
  overflow: hidden;
  border: 2px solid #ffffff40;
  border-radius: 13px;
  background: repeating-linear-gradient(#ffffff14 0 17px, transparent 17px 23px) 50% 10px / 80% 100% no-repeat;
}

/* The first two layers are the panel's grab bar and its lines of text. */
.sheet {
  position: absolute;
  inset: auto 0 0;
  border-radius: 10px 10px 0 0;
  background:
    linear-gradient(#fff, #fff) 50% 6px / 22px 3px no-repeat,
    repeating-linear-gradient(#ffffff80 0 4px, transparent 4px 12px) 50% 22px / 72% 40px no-repeat,
    linear-gradient(160deg, #b2a4ff, #7c68ff);
}

.transport { display: flex; align-items: center; gap: 4px; margin: -4px -6px }
.transport input { flex: 1; min-width: 0 }
.clock { width: 56px; text-align: right; white-space: nowrap }
