body { font: 1.1rem/1.5 Georgia, serif; max-width: 38rem; margin: 2rem auto; padding: 0 1rem; }
nav a { margin-right: 1rem; }
time { color: #666; font-size: 0.85em; }
