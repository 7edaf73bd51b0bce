form { display: grid; grid-template-columns: minmax(0, 1fr) 8.5rem auto; align-items: end; gap: 0.5rem }
input { width: 100%; min-width: 0 }
.problem { grid-column: 1 / -1 }
button { align-self: end }
