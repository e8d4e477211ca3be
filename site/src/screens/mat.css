.mat { display: grid; grid-auto-flow: column; grid-auto-columns: 1fr; gap: 0.6rem; min-height: 0 }

.place {
  position: relative;
  container-type: size;
  overflow: hidden;
  border-radius: 1.25rem;
  background: radial-gradient(circle at 50% 45%, #20607a, var(--mat) 75%);
}

.picture { position: absolute; inset: 0.25rem }

/* In a tall space the cord hangs from its earbuds, so that it can be drawn larger. */
@container (orientation: portrait) {
  .picture {
    inset: 50% auto auto 50%;
    width: 98cqh;
    height: 98cqw;
    translate: -50% -50%;
    rotate: -90deg;
  }
}

@media (orientation: portrait) {
  .mat { grid-auto-flow: row; grid-auto-rows: 1fr }
}

.letter {
  position: absolute;
  z-index: 1;
  inset: 0.75rem auto auto 0.75rem;
  display: grid;
  place-content: center;
  width: 2.25rem;
  height: 2.25rem;
  border-radius: 50%;
  background: var(--table);
  font-size: 1.15rem;
}
