// A settlement that can be signed, and how it treats each party.
import ./dispute { Entitlement, Entitlements, Party, total_points }
import ./fraction { Fraction }
import ./proofs/values { bound_is_by_value }
import ./rules { is_accurate, reports_its_points, score_of }
import ./settlement { Settlement }
import ./standing { who_is_behind }
import ./wide { WideFraction }

pub data Offer {
  settlement: Settlement,
  // The party with fewer points for its entitlement, or none if they're level.
  behind: Party?,
  // How many more points each party would get if every item could be divided. It's never negative.
  first_below_ideal: WideFraction,
  second_below_ideal: WideFraction,
  // Whether each party gets at least its entitlement's share of a hundred points.
  first_gets_share: Bool,
  second_gets_share: Bool,
}

pub fn offer_of(
  take settlement: Settlement,
  ideal: Settlement,
  entitlements: Entitlements,
) -> Offer {
  claim result.settlement == old settlement
  claim if reports_its_points(old settlement) { is_accurate(result, ideal, entitlements) }

  (first, second) = (settlement.first_points, settlement.second_points)

  // The points shown are the points received, so either can be compared with a share.
  proof if reports_its_points(settlement) {
    (score, total) = (score_of(settlement), entitlements.first + entitlements.second)
    bound_is_by_value(first, score.first, score.unit, total, 100 * entitlements.first)
    bound_is_by_value(second, score.second, score.unit, total, 100 * entitlements.second)
  }

  Offer {
    behind: who_is_behind(settlement, entitlements),
    first_below_ideal: wide.shortfall(first, ideal.first_points),
    second_below_ideal: wide.shortfall(second, ideal.second_points),
    first_gets_share: is_full_share(first, entitlements.first, entitlements.second),
    second_gets_share: is_full_share(second, entitlements.second, entitlements.first),
    settlement,
  }
}

fn is_full_share(points: Fraction, own: Entitlement, other: Entitlement) -> Bool {
  claim result == (points.numerator * (own + other) >= 100 * own * points.denominator)

  not wide.is_less(points, i128(own) + other, fraction.whole(total_points), own)
}
