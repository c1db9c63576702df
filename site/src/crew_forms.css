.join { display: flex; flex-flow: row wrap; align-items: end; gap: 1rem }
.join > hgroup { flex: 1 1 18rem; align-self: center }
.join > button { align-self: end }
