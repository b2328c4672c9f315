.welcome {
  display: grid;
  grid-template-columns: repeat(auto-fit, minmax(min(20rem, 100%), 1fr));
  gap: 2rem 4rem;
  place-content: center;
  align-items: center;
  max-width: 62rem;
  min-height: 70dvh;
  margin-inline: auto;
}

h1 { font-size: clamp(1.75rem, 4vw, 2.75rem); line-height: 1.12 }
p { font-size: 1.1rem }
