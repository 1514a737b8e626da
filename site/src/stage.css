.stage {
  display: grid;
  grid-template:
    "recorded arch adjusted" 1fr
    "recorded slider adjusted" auto
    "notes notes notes" auto / 13.5rem minmax(0, 1fr) 13.5rem;
  align-items: end;
  gap: 0.6rem 2rem;
  margin-top: 1rem;
}

.recorded { grid-area: recorded }
.adjusted { grid-area: adjusted }

.arch {
  position: relative;
  grid-area: arch;
}

/* The button sits in the hollow under the arch. */
.play {
  position: absolute;
  bottom: 12%;
  left: 50%;
  translate: -50% 0;
  min-width: 11.5rem;
  border-radius: 2rem;
}

.slider {
  display: flex;
  grid-area: slider;
  align-items: center;
  gap: 0.75rem;
  font-weight: 600;
  white-space: nowrap;

  input { flex: 1; min-width: 0; height: 2rem; padding-inline: 0.3rem; cursor: grab }
}

.notes {
  display: grid;
  grid-area: notes;
  gap: 0.3rem;
  font-size: 0.875rem;
  text-align: center;
  text-wrap: balance;
  overflow-wrap: anywhere;
}

@media (max-width: 62rem) {
  .stage {
    grid-template:
      "arch arch" auto
      "slider slider" auto
      "recorded adjusted" auto
    "notes notes" auto / minmax(0, 1fr) minmax(0, 1fr);
    gap: 0.75rem;
    align-items: start;
  }
}

@media (max-width: 36rem) {
  .arch { display: grid; justify-items: center; gap: 0.75rem }
  .play { position: static; translate: none }
}
