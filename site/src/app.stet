import ./rules/chapters { chapters }
import ./views/chart { Chart }

view Page() {
  week = chapters[0]

  <div class="page">
    <header class="masthead"><h1>"Meeting You Backward"</h1></header>
    <main>
      <hgroup class="premise"><h2>{week.title}</h2><p>{week.introduction}</p></hgroup>
      <div class="desk">
        <section class="sheet" aria-label="Chart">
          <Chart layout={:wide} story={week.story(week.start)}/>
        </section>
      </div>
    </main>
  </div>
}
