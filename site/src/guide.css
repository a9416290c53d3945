.halves {
  display: grid;
  grid-template-columns: repeat(auto-fit, minmax(min(20rem, 100%), 1fr));
  gap: 0 2rem;
  font-size: 0.875rem;
}
h3 { margin: 0.9rem 0 0.3rem; font-size: 1.1rem }
ul { margin: 0; padding-inline-start: 1.1rem }
li { margin-block: 0.2rem }
