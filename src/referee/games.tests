// The games that are played in front of the referee.
import random
import ../game { Game }
import ../player { enter }
import ../puzzle { Number }
import ./referee { Referee }
import ./screen { Fleet, capitals, read_day, read_screen }
import ./search { Search }

type Ending { is_won: Bool, last_hint: Text }

fn random_day(edit rng: random.Rng, view: Str) -> Fleet {
  offers = view.split_text("can search").list()
  picks = offers[1..].map(
    offer => rng.choice(capitals(offer.cut('.').0)) else panic("a boat is offered nothing")
  )
  (picks[0], picks[1])
}

// Plays a whole plan. On a careless day, the boats sail at random.
fn play_and_check(number: Int, carelessness: F64) -> Ending {
  var session = Game.new(number), rng = random.new(number), view = session.view()
  var referee = Referee(read_screen(view)), plans = Search(referee.opening)
  var views: List<Text> = [view]
  expect view.starts_with("Archipelago {number}, ")
  referee.check_view(view)
  while not referee.is_over() {
    referee.check_forecast(enter(edit session, "winds"))
    referee.check_refusals(edit session)
    hint = enter(edit session, "hint")
    referee.check_hint(edit plans, session, views, hint)
    is_hinted = hint.starts_with("Try") and not rng.chance(carelessness)
    searched = if is_hinted {
      read_day(hint.trim_prefix("Try"))
    } else {
      random_day(edit rng, view)
    }

    view = referee.check_day(edit session, searched)
    views.push(view)
  }

  last_hint = enter(edit session, "hint")
  referee.check_hint(edit plans, session, views, last_hint)
  referee.check_answer(edit session)
  expect enter(edit session, "restart") == views[0]
  Ending { is_won: referee.is_won(), last_hint }
}

// Plans a day at a time, and tries a few changes after each. Most of them are within reach on their
// own morning, so it's the next day that decides.
fn change_and_check(number: Int) {
  var session = Game.new(number)
  var rng = random.new(number)
  var referee = Referee(read_screen(session.view()))
  while not referee.is_over() {
    searched = random_day(edit rng, session.view())
    _ = referee.check_day(edit session, searched)
    for _ in 0..4 {
      done = rng.below(referee.plan.size)
      from = referee.plan[..done].last() else referee.opening.boats
      to = [from.0, from.1].map(boat => {
        islands = if rng.chance(0.1) {
          referee.opening.places.keys()
        } else {
          referee.opening.within_reach(boat)
        }

        rng.choice(islands) else panic("a boat has nowhere to go")
      })

      referee.check_change(edit session, done + 1, (to[0], to[1]))
    }
  }
}

test "following the hints always wins" { expect play_and_check(each(1..=30), 0.0).is_won }

test "careless plans are shaded exactly, and shown a real escape" {
  set_time_limit(120s)
  endings = List.filled_by(60, index => play_and_check(index + 1, 0.3))
  expect endings.count(ending => not ending.is_won) >= 30

  // On fifteen islands, a hint has had to name each day of the week as the one that went wrong.
  for day in 1..=7 {
    expect endings[9..].any(ending => ending.last_hint.contains("went wrong on day {day}."))
  }
}

test "any archipelago passes the referee" (number: Number) {
  set_time_limit(120s)
  _ = play_and_check(number, 0.1)
}

test "every change to an unfinished, a failed and a winning plan passes the referee" {
  var session = Game.new(1), referee = Referee(read_screen(session.view()))
  for day in each("ED", "ED CD", "ED CF AD", "ED CD AD").words() {
    _ = referee.check_day(edit session, read_day(day))
  }

  // There's no island G.
  for day in 1..=referee.plan.size {
    for first in "ABCDEFG".chars {
      for second in "ABCDEFG".chars {
        var trial = copy session, judge = copy referee
        judge.check_change(edit trial, day, (first, second))
      }
    }
  }
}

test "changes pass the referee in archipelagos of every size" { change_and_check(each(1..=12)) }

test "changes pass the referee in any archipelago" (number: Number) {
  set_time_limit(120s)
  change_and_check(number)
}
