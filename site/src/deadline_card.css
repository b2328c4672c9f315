.position { max-width: 46rem }
.position dl { --gap: 1rem 3rem; align-items: start; margin: 0 }
.position dd { margin: 0.25rem 0 0 }
