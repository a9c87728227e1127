// Helps a player who is stuck, keeping as much of their plan as can still win.
import ./crown { can_win_after, is_sure_capture }
import ./solver
import ./spelling { letter }
import ./voyage { Boats, Voyage }

// `go_back` keeps the first `kept` days of the plan, so the day after them is where it went wrong.
type Hint = go_back(kept: Size) | search(Boats) | caught

// A hint never leads me astray.
spec fn is_sound(hint: Hint, sailed: Voyage) -> Bool {
  (sea, plan) = (sailed.sea, sailed.plan)
  match hint {
    // I could still have won on that day's morning, but not after its search, whatever I did next.
    :go_back(kept) => kept < plan.size
      and can_win_after(sea, plan[..kept])
      and not can_win_after(sea, plan[..kept + 1])
    :search(next) => not is_sure_capture(sailed) and can_win_after(sea, plan + [next])
    :caught => is_sure_capture(sailed)
  }
}

fn hint_for(sailed: Voyage) -> Hint {
  proved require can_win_after(sailed.sea, [])
  claim is_sound(result, sailed)

  // I'm never sent back from a plan that can still win.
  claim if can_win_after(sailed.sea, sailed.plan) { result is not :go_back(_) }

  for kept in reverse 0..sailed.plan.size + 1 {
    invariant kept > sailed.plan.size or not can_win_after(sailed.sea, sailed.plan[..kept])

    var shorter = copy sailed
    shorter.rewind(kept)
    capture = solver.finish(shorter) else continue
    if kept < sailed.plan.size { return :go_back(kept) }
    return :search(capture.plan.get(kept) else return :caught)
  }

  // The empty plan can win, so this is never reached.
  prove false
  panic("every archipelago has a sure capture")
}

pub fn advice(sailed: Voyage) -> Text {
  proved require can_win_after(sailed.sea, [])

  match hint_for(sailed) {
    :go_back(kept) =>
      "The plan went wrong on day {kept + 1}. Type undo {sailed.plan.size - kept} to go back."
    :search(next) => "Try boat 1 at {letter(next.first)} and boat 2 at {letter(next.second)}."
    :caught => "You have already caught the crown."
  }
}
