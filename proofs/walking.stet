// Where a walk along a stretch of trades stops.
import ../curve { Corner, Curve }
import ../dispute { Entitlements }
import ../rules { Score, follows, hands_out, has_right_points, is_trade, reports_its_points }
import ../settlement { Settlement }
import ../walk { Target }

// The corners go one trade at a time, from anywhere to anywhere.
pub spec fn is_stretch(curve: Curve) -> Bool {
  corners = curve.corners
  corners.size > 0
    and (every corner in corners { has_right_points(corner, curve.ranking) })
    and every at in 1..corners.size { is_trade(corners[at - 1], corners[at]) }
}

// How far the score is past the target, going toward the first party's best.
pub spec fn past_target(score: Score, target: Target) -> Int {
  score.first * target.first_weight
    - score.second * target.second_weight
    - target.level * score.unit
}

// How far the first party is ahead of its entitlement. It's negative if the second is ahead.
pub spec fn lead_of(score: Score, due: Entitlements) -> Int {
  score.first * due.second - score.second * due.first
}

// The settlement is on the stretch, and is `past` what it aimed for. It can only be short of that
// at the stretch's end, or beyond it at the start.
pub spec fn stops_on(settlement: Settlement, curve: Curve, past: Int) -> Bool {
  if curve.corners.size == 0 { return false }
  (start, end) = (curve.corners[0].cut, curve.corners[curve.corners.size - 1].cut)
  cut = settlement.first.size
  hands_out(settlement, curve.ranking)
    and reports_its_points(settlement)
    and follows(settlement, curve.ranking)
    and if settlement.split is none {
      start <= cut <= end and (cut == end or past >= 0) and (cut == start or past <= 0)
    } else {
      start <= cut < end and past == 0
    }
}

pub proof fn cuts_are_consecutive(corners: [Corner], at: Int) {
  require 0 <= at < corners.size,
    every next in 1..corners.size { is_trade(corners[next - 1], corners[next]) }
  decreases at
  claim corners[at].cut == corners[0].cut + at

  if at > 0 { cuts_are_consecutive(corners, at - 1) }
}
