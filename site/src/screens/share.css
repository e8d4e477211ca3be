.share { grid-area: share; align-self: end; height: 2.5rem; border-radius: 1rem; white-space: nowrap }

.notice { grid-area: notice; color: var(--faint); font-size: 0.9rem; line-height: 1.3; text-align: end; overflow-wrap: anywhere }

/* One press selects all of it, in case it has to be copied by hand. */
.address { color: var(--cord); -webkit-user-select: all; user-select: all }

@media (width < 46rem) and (orientation: portrait) {
  .share { height: 100% }
  .notice { text-align: start }
}
