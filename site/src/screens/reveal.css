.reveal { grid-template: "words exit" 1fr "tools exit" auto / minmax(0, 1fr) 13rem; gap: 0.25rem 2.25rem }

.words { grid-area: words; display: flex; flex-wrap: wrap; align-items: baseline; gap: 0.1rem 0.75rem }
.words p { flex-basis: 100%; color: var(--faint); line-height: 1.3 }
.right, .points { color: var(--free) }
.news { color: var(--gold); line-height: 1.3 }
.words .unsaved { color: var(--gold) }
.wrong { color: var(--knot) }

.tools { grid-area: tools; display: flex; align-items: center; gap: 0.75rem }
.tools input { flex: 1; min-width: 0; accent-color: var(--gold) }
.tools button[aria-pressed="true"] { background: var(--faint); color: var(--table) }

.exit { grid-area: exit; height: 4.25rem; border-radius: 1rem; font-size: 1.25rem }

/* The notice of a shared link goes above the buttons, so that they stay still when it appears. */
.shareable { grid-template-areas: "notice notice" "words share" "tools exit"; grid-template-rows: auto 1fr auto }
.shareable .exit { height: 2.5rem }

@media (width < 46rem) and (orientation: portrait) {
  .reveal { grid-template: "words" 1fr "tools" auto "exit" 3.25rem / minmax(0, 1fr); gap: 0.5rem }
  .shareable { grid-template: "words words" 1fr "tools tools" auto "notice notice" auto "share exit" 3.25rem / 1fr 1fr }
  .reveal .exit { height: 100% }
}

@media (width < 46rem) and (width < 736px) and (orientation: portrait) {
  .words p, .news { font-size: 0.9rem }
}

@media (height < 32rem) and (height < 512px) and (orientation: landscape) {
  .reveal { grid-template-columns: minmax(0, 1fr) 10rem; column-gap: 1rem }
  .words p, .news { font-size: 0.85rem }
  .exit { font-size: 1rem }
}
