// Helps a player who is stuck, keeping as much of their plan as can still win.
import ./crown { is_sure_capture }
import ./picture { letter }
import ./solver
import ./voyage { Voyage }

// A sure capture that begins with the first `kept` days of the player's plan.
type Rescue { kept: Size, capture: Voyage }

fn rescue(sailed: Voyage) -> Rescue {
  claim is_sure_capture(result.capture) and result.capture.sea == sailed.sea
  claim result.kept <= sailed.plan.size
    and sailed.plan[..result.kept].is_prefix_of(result.capture.plan)

  for kept in reverse 0..sailed.plan.size + 1 {
    var shorter = copy sailed
    shorter.rewind(kept)
    if solver.finish(shorter) is some(capture) { return Rescue { kept, capture } }
  }

  panic("every archipelago has a sure capture")
}

pub fn advice(sailed: Voyage) -> Text {
  Rescue { kept, capture } = rescue(sailed)
  if kept < sailed.plan.size {
    return "The plan went wrong on day {kept + 1}. Type undo {sailed.plan.size - kept} to go back."
  }

  next = capture.plan.get(kept) else return "You have already caught the crown."
  "Try boat 1 at {letter(next.first)} and boat 2 at {letter(next.second)}."
}
