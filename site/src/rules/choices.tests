// Redraws made-up lines, and reads from the cards what has become of the choices.
import random { Rng }
import ./calendar { Partner }
import ./plan { Plan }
import ./route { Lines, Route }
import ./visits { Side, Visit, find_stays }

// The choices are carried among each of these separately.
table Row    | visitor: Partner? {
  meetings   | none
  her_visits | :ada
  his_visits | :otto
}

fn Row.spans(self, plan: Plan) -> List<Span> {
  find_stays(plan.lines.of(@visitor else return plan.meetings()), :market)
}

fn Row.cards(self, plan: Plan) -> List<Span> {
  who = @visitor else return plan.meetings()
  plan.visits(:market).filter(it => it.who == who).map(it => it.stay)
}

// A choice is the position of its button on the card.
fn Row.choose(self, edit plan: Plan, card: Span, keepsake: Keepsake, choice: Int) {
  who = @visitor else return plan.set_giver(card, keepsake, Partner.all[choice])
  plan.set_giving_side(Visit { who, place: :market, stay: card }, keepsake, Side.all[choice])
}

fn Row.choice(self, plan: Plan, card: Span, keepsake: Keepsake) -> Int? {
  who = @visitor else return plan.giver(card, keepsake).map(it => Int(it))
  plan.giving_side(Visit { who, place: :market, stay: card }, keepsake).map(it => Int(it))
}

data Redrawing { blank: Plan, who: Partner, route: Route }

fn Redrawing.of(self, plan: Plan) -> Plan { plan.redrawn(@who, @route, :market) }

// Both lines keep close to the market, so there are many meetings and visits for a stroke to join.
fn redrawing(edit rng: Rng) -> Redrawing {
  var routes = [Route.staying_at(2), Route.staying_at(4)]
  for edit route in routes {
    for _ in 0..rng.below(25) { route = route.pulled(rng.below(28), 2 + rng.below(3)) }
  }

  (pen, first) = (rng.below(2), rng.below(28))
  last = min(first + rng.below(9), 27)
  (from, to) = (2 + rng.below(3), 2 + rng.below(3))
  Redrawing {
    blank: Plan { lines: Lines { ada: routes[0], otto: routes[1] } },
    who: Partner.all[pen],
    route: routes[pen].pulled(first, from).traced((first, from), (last, to)),
  }
}

// The cards that a choice ends up on, if it's the only one that was made.
fn heirs(redrawn: Redrawing, row: Row, card: Span) -> List<Span> {
  var plan = copy redrawn.blank
  row.choose(edit plan, card, :ring, 1)
  after = redrawn.of(plan)
  row.cards(after).filter(it => row.choice(after, it, :ring) == 1)
}

fn gap(one: Span, other: Span) -> Int {
  ((one.first + one.last) / 2 - (other.first + other.last) / 2).abs()
}

test "a choice goes to a new or changed card nearby, unless there's none or one has no card" {
  set_time_limit(2m)
  row = each(Row.all)
  var rng = random.new(3), joined = 0
  for round in 0..3000 {
    redrawn = redrawing(edit rng)
    (before, after) = (row.spans(redrawn.blank), redrawn.of(redrawn.blank))
    for card in row.cards(redrawn.blank) {
      open = if row.spans(after).has(card) {
        [card].list()
      } else {
        row.spans(after)
          .filter(it => not before.has(it) and (it.overlaps(card) or gap(it, card) <= 8))
      }

      found = heirs(redrawn, row, card)
      may_be_lost = open.is_empty() or open.any(it => not row.cards(after).has(it))
      expect (round, found.size == 1 or (found.is_empty() and may_be_lost)) == (round, true)
      expect found.all(it => open.has(it))
      joined += found.count(it => not it.overlaps(card) and before.any(other => other.overlaps(it)))
    }
  }

  // Otherwise a change to the lines could leave this with nothing to find.
  expect joined >= 100
}

data Click { card: Span, keepsake: Keepsake, choice: Int }

const keepsakes: List<Keepsake> = [:ring, :key]

fn random_clicks(cards: [Span], edit rng: Rng) -> List<Click> {
  var clicks = List<Click>()
  for card in cards {
    for keepsake in keepsakes {
      if rng.below(3) > 0 { clicks.push(Click { card, keepsake, choice: rng.below(2) }) }
    }
  }

  rng.shuffle(edit clicks)
  clicks
}

test "each keepsake follows the card that moved least, or the earlier, in any order of clicks" {
  set_time_limit(2m)
  row = each(Row.all)
  var rng = random.new(4), crowds = 0, ties = 0
  for round in 0..3000 {
    redrawn = redrawing(edit rng)
    clicks = random_clicks(row.cards(redrawn.blank), edit rng)
    var plan = copy redrawn.blank
    for click in clicks {
      row.choose(edit plan, click.card, click.keepsake, click.choice)
    }

    after = redrawn.of(plan)
    destinations = Map.of(row.cards(plan), card => (card, heirs(redrawn, row, card)))
    for card in row.cards(after) {
      for keepsake in keepsakes {
        rivals = clicks
          .filter(it => it.keepsake == keepsake and destinations[it.card].has(card))
          .sorted_by(it => (gap(it.card, card), it.card.first))
        expect (round, row.choice(after, card, keepsake)) == (round, rivals.first()?.choice)
        crowds += Int(rivals.size > 2)
        ties += Int(rivals.size > 1 and gap(rivals[0].card, card) == gap(rivals[1].card, card))
      }
    }
  }

  expect crowds >= 10 and ties >= 10
}
