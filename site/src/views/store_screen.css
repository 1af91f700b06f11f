.heading { display: grid; gap: 0.35rem }

nav {
  --gap: 0.35rem;

  h1 { font-size: 1rem }
}

.finding {
  h2 { font-size: clamp(1.4rem, 3vw, 1.9rem); letter-spacing: -0.02em }
  p { margin-top: 0.2rem; font-size: 1rem }
}

.toolbar { display: flex; flex-wrap: wrap; align-items: end; justify-content: space-between; gap: 0.75rem }
.section { margin-top: -0.4rem; padding: 0 }
