import widgets/tooltips
import ./game
import ./views/chart { Chart }
import ./views/diaries { Diaries }
import ./views/goals { Goals }
import ./views/handovers { MeetingCards }
import ./views/toolbar { Toolbar }
import ./views/verdict { Verdict }
import ./views/weeks { WeekPicker }

view Page() {
  <div class="page">
    <header class="masthead"><h1>"Meeting You Backward"</h1><WeekPicker/></header>
    <main>
      <hgroup class="premise">
        <h2><small>"Week {game.number}"</small> " {game.week.title}"</h2>
        <p>{game.week.introduction}</p>
      </hgroup>
      <div class="desk">
        <div>
          <section class="sheet" aria-label="Chart">
            <Toolbar/>
            <Chart layout={:wide}/>
          </section>
          <MeetingCards/>
        </div>
        <aside>
          <Goals/>
          <Verdict key={game.number}/>
        </aside>
      </div>
      <section id="telling" class="telling">
        <h2>"One week, told twice"</h2>
        <Diaries/>
      </section>
    </main>
    <tooltips.Tooltips/>
  </div>
}
