import icons { Icon }
import widgets/shortcuts
import widgets/toasts
import widgets/tooltips
import ./commands
import ./game
import ./rules/numbers { series_of, week_name }
import ./screen
import ./views/chart { Chart }
import ./views/diaries { Diaries }
import ./views/goals { Goals }
import ./views/handovers { Cards }
import ./views/help { Help }
import ./views/legend { Legend }
import ./views/theater { Theater }
import ./views/toolbar { Toolbar }
import ./views/verdict { Hint, Verdict }
import ./views/weeks { WeekField, WeekPicker }

view Page() {
  var listener = shortcuts.Listener()

  <div
    class="page"
    style.min-height="{screen.reach}px"
    on.keydown={if @listener.press(event, commands.commands) is some(order) { commands.run(order) }}
  >
    <header id="top" class="masthead">
      <h1>"Meeting You Backward"</h1>
      <WeekPicker/>
      <button class="ghost small" aria-label="How to play" on.click={commands.run(:help)}>
        <Icon name={icons.circle_question_mark}/>
        <span class="wide-only">"How to play"</span>
      </button>
    </header>
    <main>
      <div class="opening">
        <hgroup class="premise">
          <h2><small>{week_name(game.number)}</small> " {game.week.title}"</h2>
          <p>{game.week.introduction}</p>
        </hgroup>
        if series_of(game.number) is some(series) { <WeekField series={series}/> }
      </div>
      <Desk/>
      <section id="telling" class="telling">
        <h2>"One week, told twice"</h2>
        <Theater/>
        <Diaries/>
      </section>
    </main>
    if commands.shows_help { <Help/> }
    <toasts.ToastList/>
    <tooltips.Tooltips/>
  </div>
}

view Desk() {
  <div class="desk">
    <section class="desk-chart sheet" aria-label="Chart">
      <Toolbar/>
      <Chart layout={if screen.is_narrow { :tall } else { :wide }}/>
    </section>
    <aside class="desk-goals">
      <Verdict/>
      <Goals/>
      <Hint key={game.number}/>
      <Legend/>
    </aside>
    <div class="desk-meetings"><Cards/></div>
  </div>
}
