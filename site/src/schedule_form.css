.plan { display: grid; grid-template-columns: minmax(5rem, 1fr) auto auto auto auto; gap: 0.5rem; align-items: start }
.plan input { width: 100% }
.plan > span { padding-block: 0.45rem }
.add { justify-self: start }

@media (width < 30rem) {
  .plan { grid-template-columns: auto auto minmax(0, 1fr) auto }
  .plan > :first-child { grid-column: 1 / 4 }
  .plan > button { grid-area: 1 / 4 }
  .plan > span + div { grid-column: 3 / -1; justify-self: start }
}
