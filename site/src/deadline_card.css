.position { max-width: 46rem }
.position dl { --gap: 1rem 3rem; align-items: start; margin: 0 }
.position dd { display: flex; margin: 0.25rem 0 0 }
.position input { max-width: 8rem }
.position button { justify-self: start }
