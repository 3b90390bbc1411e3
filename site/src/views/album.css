section { display: grid; gap: 0.9rem; outline: none }
.empty { margin: 0 0 2rem }
li { display: grid; grid-template: 1fr auto / minmax(0, 1fr) }
.actions { display: flex; flex-wrap: wrap; justify-content: end; margin-top: 0.2rem }

@media (max-width: 44rem) {
  .actions { justify-content: space-between }
  .actions button { padding-inline: 0.15rem; font-size: 0.75rem }
}
