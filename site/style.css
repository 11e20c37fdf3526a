@import "stet/look";

@palette { color: #f2c464 }

:root {
  --font-heading: Georgia, "Liberation Serif", serif;
  --radius: 10px;
  --gold: #f2c464;
  --cream: #fff3da;
  --night: #130d24;
  --panel: #1f1738;
  --line: #40346a;
  --faint: #b9aed6;
}

body { background: var(--night); }

.show {
  display: flex;
  flex-direction: column;
  gap: 0.75rem;
  max-width: 100rem;
  height: 100dvh;
  min-height: 40rem;
  max-height: 62rem;
  margin-inline: auto;
  padding: 0.9rem 1.25rem 1.25rem;
  background: var(--night);
  color: var(--cream);
}

.show > header { display: flex; align-items: center; gap: 0.4rem; }

h1 { margin-inline-end: auto; color: var(--gold); font-size: clamp(1.1rem, 4.6vw, 2rem); }

main {
  display: grid;
  flex: 1;
  grid-template: minmax(0, 1fr) / minmax(0, 1fr) 22.5rem;
  gap: 0.9rem;
  min-height: 0;
}

canvas { width: 100%; height: 100%; border-radius: 14px; box-shadow: 0 0 0 1px var(--line); }
