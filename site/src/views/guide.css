h3 { margin-bottom: -0.6rem; font-size: 1.1rem }
ul { margin: 0; padding-inline-start: 1.2rem }
