.pair { display: grid; grid-template-columns: repeat(2, minmax(0, 1fr)); align-items: start; gap: 0.75rem }
.terms { justify-content: end; margin-top: -0.5rem }
