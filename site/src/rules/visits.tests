import ./choices { Choice }
import ./plan { Plan }
import ./week { sketch }

const market: Place? = :market

// A line that steps from `home` to the market at each of these hours.
fn calling(home: Int, hours: [Int]) -> Route {
  var route = Route.staying_at(home)
  for hour in hours { route = route.pulled(hour, 3) }
  route
}

// Ada leaves the ring at her first visit, and Otto takes it at his.
fn plan_with(hers: [Int], his: [Int]) -> Plan {
  var plan = Plan { lines: Lines { ada: calling(2, hers), otto: calling(4, his) } }
  plan.set_giving_side(find_visits(plan.lines, :ada, :market)[0], :ring, :visitor)
  plan.set_giving_side(find_visits(plan.lines, :otto, :market)[0], :ring, :place)
  plan
}

fn chosen(plan: Plan) -> List<Text> {
  plan.handovers(:ring, market).map(
    it => "{it.who.title} {if it.deed is :leaves(_) { "leaves" } else { "takes" }} {it.instant}"
  )
}

test "an unbroken stay is one visit, however short, and has no card if they're together at its middle" {
  plan = sketch("3222 3332 2222 3333 3222 2222 2222", "4444 4344 4444 3444 4444 4444 4433")
  expect plan.visits(market).map(it => "{it.who.title} {it.stay.first}-{it.stay.last}")
    == ["Ada 0-0", "Ada 24-32", "Otto 52-54"]
  expect plan.visits(none).is_empty()
}

test "choices are made at their visits' middles, in the calendar's order" {
  plan = plan_with([10, 11], [4, 5, 6])
  expect chosen(plan) == ["Otto takes 10", "Ada leaves 21"]
  expect plan.handovers(:key, market).is_empty() and plan.handovers(:ring, none).is_empty()
}

test "a choice follows a visit that grows, or moves by up to a day" {
  plan = plan_with([10], [20])
  expect chosen(plan.redrawn(:ada, calling(2, [10, 11, 12]), market))[0] == "Ada leaves 22"
  expect chosen(plan.redrawn(:ada, calling(2, [14]), market))[0] == "Ada leaves 28"
  expect chosen(plan.redrawn(:ada, calling(2, [15]), market)) == ["Otto takes 40"]
  expect plan.redrawn(:ada, plan.lines.ada, market) == plan
}

test "a choice doesn't jump to a visit that was already there, or to the other partner's" {
  expect chosen(plan_with([10, 12], [8]).redrawn(:ada, calling(2, [12]), market))
    == ["Otto takes 16"]
}

test "a visit that loses its card loses its choices, even if its neighbor gains one" {
  plan = plan_with([10, 12], [2, 12])
  joined = plan.redrawn(:otto, calling(4, [2, 10]), market)
  expect chosen(joined) == ["Otto takes 4"] and joined.at_meetings.is_empty()
  expect chosen(joined.redrawn(:otto, plan.lines.otto, market)) == ["Otto takes 4"]
}

test "a saved choice that no card showed doesn't come to life when a line is drawn" {
  var plan = plan_with([4, 12], [12, 20])
  plan.at_her_visits.push(Choice { keepsake: :ring, giver: :place, instant: 24 })
  expect chosen(plan) == ["Ada leaves 8", "Otto takes 40"]
  expect chosen(plan.redrawn(:otto, calling(4, [20]), market)) == chosen(plan)
}
