section { display: grid; gap: 0.9rem; outline: none }
.empty { margin: 0 0 2rem }
li { display: grid; grid-template: 1fr auto / minmax(0, 1fr) }
.actions { display: flex; flex-wrap: wrap; justify-content: end; margin-top: 0.2rem }
