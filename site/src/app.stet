import ./chart/chart { Chart }
import ./panels/totals { Totals }
import ./rules/day { Kind }

view Page() {
  <main>
    <header class="masthead">
      <hgroup>
        <h1>"Sales Pitch Response Chart"</h1>
        <p>"Orders arrive minutes after the pitch. Shift them back, and see what really sold."</p>
      </hgroup>
    </header>
    <Totals/>
    <section class="monitor dark" aria-label="Chart">
      <Chart/>
      <Legend/>
    </section>
  </main>
}

view Legend() {
  <ul class="legend">
    for kind in Kind.all { <li class="swatch kind-{kind.name}">{kind.label}</li> }
    <li class="swatch kind-background">"Background"</li>
  </ul>
}
