// Cast Days and Holds shows what a film pays its actors to wait, and finds a cheaper order of days.
import ./board { Board }
import ./chart { Chart }
import ./film
import ./summary { Summary }
import ./top_bar { TopBar }

view Page() {
  live chart = Chart.of(film.plan)

  <div class="page">
    <TopBar/>
    <main class="contents">
      <Summary chart={@chart}/>
      <section class="panel" aria-label="Cast chart">
        <Board chart={@chart}/>
      </section>
    </main>
  </div>
}
