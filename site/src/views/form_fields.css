.labeled { display: grid; grid-template-columns: minmax(0, 1fr); align-content: start; gap: 0.375rem }
.amount { display: grid; grid-template-columns: minmax(0, 1fr) 6rem; gap: 0.5rem }
label { font-weight: 500 }
input, select { width: 100% }
