@import "stet/look";

@palette { color: #3d56d6; gray: cool }

:root {
  --radius: 8px;
  --monitor: #12162a;
  --background: light-dark(#fff, #12162a);
  --popover: light-dark(#fff, #1a1f38);
  --secondary: light-dark(#ebedf4, #272d48);
}
html, body { background: light-dark(#f2f3f8, #090b15) }

/* Each kind of moment has one color, wherever it's drawn. */
.kind-demonstration { --kind: #5b9dff }
.kind-testimonial { --kind: #3fd6b0 }
.kind-countdown { --kind: #ff6b7d }
.kind-price_reveal { --kind: #ffc845 }
.kind-talk { --kind: #bba9e8 }
.kind-background { --kind: #687089 }

.swatch::before {
  content: ""; display: inline-block; width: 0.7em; height: 0.7em; margin-right: 0.45em;
  border-radius: 2px; background: var(--kind);
}

main { display: grid; grid-template-columns: minmax(0, 1fr); gap: 1rem; max-width: 110rem; margin: auto; padding: 1rem 1.5rem 3rem }

h2, h3 { margin: 0 }

.masthead, .summary { display: flex; flex-wrap: wrap; gap: 0.75rem; align-items: center; justify-content: space-between }
.summary { align-items: end }
.masthead h1 { font-size: 1.35rem; letter-spacing: -0.01em }

.cautions p { margin: 0 }

.with-sidebar { display: grid; grid-template-columns: minmax(0, 1fr) 22rem; gap: 1rem }
.sidebar { display: grid; grid-template: auto 1fr / minmax(0, 1fr); gap: 1rem }

.panel {
  display: grid; grid-template-columns: minmax(0, 1fr); gap: 0.7rem; align-content: start;
  padding: 0.9rem 1.1rem; border: 1px solid var(--border); border-radius: 14px;
  background: var(--background); overflow-wrap: break-word;
}
.panel h2 { font-size: 1rem }
.panel hgroup p, .panel .fine { margin: 0; font-size: 0.8rem; color: var(--muted-foreground) }

.monitor {
  display: grid; grid-template-columns: minmax(0, 1fr); gap: 0.6rem; align-content: start;
  padding: 0.9rem 1.1rem 0.9rem 2.4rem; border-radius: 14px; background: var(--monitor);
}
.legend { display: flex; flex-wrap: wrap; gap: 0.1rem 1rem; margin: 0; padding: 0; list-style: none; font-size: 0.78rem }
.legend li { margin: 0 }

@media (max-width: 1100px) {
  .with-sidebar { grid-template-columns: minmax(0, 1fr) }
  .sidebar { grid-template: auto / repeat(auto-fit, minmax(min(20rem, 100%), 1fr)) }
}

@media (max-width: 700px) {
  main { padding: 0.75rem 0.6rem 2rem }
  .monitor { padding-inline: 1.9rem 0.7rem }
}
