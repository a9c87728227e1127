// What each command has to do to the plan. The claims in game.stet hold the commands to this, so it
// mustn't call their code.
part of game

// The plan that an archipelago opens with.
spec fn recorded_plan(book: Journal?, number: Number) -> [Boats] {
  if book is some(records) { records.plan_in(number) } else { [] }
}

// What each command leaves of the plan, given the archipelago that's open after it.
spec fn plan_after(before: Game, order: Command, opened: Number) -> [Boats] {
  plan = before.sailed.plan
  match order {
    // A line is taken whole if all of its days are legal, and otherwise not at all.
    :sail(days) => if before.sailed.allows(days) { plan + days } else { plan }
    :change(day, to) if before.sailed.allows_instead(day - 1, to) =>
      plan[..day - 1] + [to] + plan[day..]
    :change(_, _) => plan
    :undo(days) => if days <= plan.size { plan[..plan.size - days] } else { plan }
    :restart => []
    :next if opened == before.current.number => plan
    :next | :visit(_) => recorded_plan(before.journal, opened)
    :chart | :winds | :hint | :answer | :journal | :help | :quit => plan
  }
}
