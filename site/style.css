@import "stet/look";

@palette { color: #ffb454; gray: cool }

:root {
  --font-heading: "Iowan Old Style", Palatino, Georgia, "Liberation Serif", serif;
  --font-size: 15px;
  --radius: 10px;
  --night: #0d111c;
  --surface: #151b2b;
  --rule: #2a3349;
  --stone: #e6d8bd;
  --quiet: #a3adc2;
  --clap: #ffb454;
  --step: #5fe0c4;
  --friend: #ff8fb1;
}

html,
body,
main {
  background: var(--night);
}

h2 {
  font-family: var(--font-heading);
}

.panel {
  padding: 0.7rem 0.9rem;
  border: 1px solid var(--rule);
  border-radius: var(--radius);
  background: var(--surface);
}
