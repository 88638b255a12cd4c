small { display: block; margin-top: 0.3rem }
.amount { display: grid; grid-template-columns: minmax(0, 1fr) 6rem; gap: 0.5rem }
label { margin-bottom: 0.375rem; font-weight: 500 }
input, select { width: 100% }
