// Each raider plays for a purse of points on each layout, or in a league on each pantry in each
// round.
import json { Json }
import ./frames
import ./game { Outcome }

pub const purse = 3

pub type Points = Int where 0 <= it <= purse

pub data Award is Json { to_raider: Points, to_owner: Points }

pub fn Award.total(self) -> Size { @to_raider + @to_owner }

// A failed raid hands the owner a point, or two if it lasted more `turns` than were watched. A
// theft takes all that's left. `paid` is what this raider's earlier raids on this purse have paid
// out.
pub fn award(outcome: Outcome, turns: Int, paid: Points) -> Award {
  claim if outcome is :escaped { result.to_owner == 0 } else { result.to_raider == 0 }
  claim if outcome is :escaped { paid + result.to_raider == 3 }
  claim if outcome is not :escaped and turns <= 6 { result.to_owner == min(1, 3 - paid) }
  claim if outcome is not :escaped and turns >= 7 { result.to_owner == min(2, 3 - paid) }

  left = purse - paid
  if outcome is :escaped {
    Award { to_raider: left, to_owner: 0 }
  } else {
    due = if turns <= game.watched_turns { 1 } else { 2 }
    Award { to_raider: 0, to_owner: min(left, due) }
  }
}

// Scouting costs more than it brings: once a raider has failed after more turns than they watched,
// the owner gains more from that raid than any later one on the same purse can pay the raider.
pub proof fn scouting_never_pays(
  scouted: Outcome,
  turns: Int,
  paid: Points,
  later: Outcome,
  later_turns: Int,
  paid_by_then: Points,
) {
  require scouted is not :escaped, turns > frames.watching.size, paid < purse
  require paid_by_then >= paid + award(scouted, turns, paid).total()

  claim award(later, later_turns, paid_by_then).to_raider < award(scouted, turns, paid).to_owner
}

expect award(:escaped, turns: 14, paid: 1) == Award { to_raider: 2, to_owner: 0 }
expect award(:spotted, turns: 6, paid: 0) == Award { to_raider: 0, to_owner: 1 }
expect award(:spotted, turns: 7, paid: 0) == Award { to_raider: 0, to_owner: 2 }
