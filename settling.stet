// Divides disputed items between two parties by the adjusted winner procedure.

pub module

must not panic

import ./balance
import ./curve
import ./dispute
import ./fraction
import ./offer { offer_of }
import ./proofs/bounds { points_are_within_total }
import ./proofs/efficiency { curve_is_frontier }
import ./proofs/regrouping { is_in_order, second_try_matches, split_is_partway }
import ./proofs/unavoidable { ideal_is_out_of_reach }
import ./proofs/winners { reached_is_the_fairest }
import ./rules {
  adds_up, agrees_with, are_the_fairest, explains, follows, ideal_of, is_frontier,
  is_in_ratio_order, is_out_of_reach, keeps_listed_order, reorders_only_to_spare, resolves,
  second_wants_all_it_gets, settlements_of, spans,
}
import ./settlement
import ./ties
import ./wide
import ./workable

pub type Alternatives = balance.Alternatives
pub type Corner = curve.Corner
pub type Counts = settlement.Counts
pub type Curve = curve.Curve
pub type Entitlement = dispute.Entitlement
pub type Entitlements = dispute.Entitlements
pub type Fraction = fraction.Fraction
pub type Item = dispute.Item
pub type Offer = offer.Offer
pub type Party = dispute.Party
pub type Points = dispute.Points
pub type Resolution = balance.Resolution
pub type Settlement = settlement.Settlement
pub type Split = settlement.Split
pub type Units = settlement.Units
pub type WideFraction = wide.WideFraction
pub type WrongTotal = dispute.WrongTotal

pub data Outcome { resolution: Resolution, curve: Curve }

// Divides the items so that the parties' satisfaction matches their entitlements. Each party's
// points must add up to a hundred.
pub fn settle(
  items: [Item],
  entitlements: Entitlements = Entitlements { first: 1, second: 1 },
) -> Outcome fails WrongTotal {
  claim terminates
  claim succeeds == adds_up(items)
  claim if fails WrongTotal(refusal) { explains(refusal, items) }
  claim if succeeds { resolves(result.resolution, items, entitlements) }
  claim if succeeds {
    spans(result.curve, items) and is_frontier(result.curve, items)
  }

  claim if succeeds { is_in_ratio_order(result.curve.ranking) }
  claim if succeeds { follows(ideal_of(result.resolution), result.curve.ranking) }
  claim if succeeds { second_wants_all_it_gets(ideal_of(result.resolution)) }
  claim if succeeds {
    reorders_only_to_spare(result.resolution, result.curve.ranking, items)
  }

  claim if succeeds and result.resolution is :indivisible(choice) {
    is_out_of_reach(choice.ideal, items)
  }

  outcome = settle_in_order(items, entitlements, proof_only(items))
  proof if outcome.resolution is :indivisible(stuck) { points_are_within_total(stuck.ideal, items) }

  if outcome.resolution is :indivisible(stuck)
      and ties.sparing_order(outcome.curve.ranking, stuck) is some(reordered) {
    spared = settle_in_order(reordered, entitlements, proof_only(items))
    proof second_try_matches(outcome, stuck, items, spared, reordered, entitlements)
    return spared
  }

  proof if outcome.resolution is :indivisible(stuck) {
    ideal_is_out_of_reach(stuck.ideal, stuck.item, outcome.curve.ranking, items)
  }

  outcome
}

// Returns the fairest settlement that splits no indivisible item and keeps the floor: the larger
// entitlement gets at least its share of a hundred points, minus the other's. Whoever is behind
// then does as well as they can, and neither party can gain without the other losing. The smaller
// entitlement may get nothing.
//
// If a different party could be the one behind, it returns two, for the parties to toss a coin
// over. The first of those puts the larger entitlement ahead, or the first party if they're equal.
// Each party's points must add up to a hundred.
pub fn fairest(
  items: [Item],
  entitlements: Entitlements = Entitlements { first: 1, second: 1 },
) -> List<Offer> fails WrongTotal {
  claim terminates
  claim succeeds == adds_up(items)
  claim if fails WrongTotal(refusal) { explains(refusal, items) }
  claim if succeeds { are_the_fairest(settlements_of(result), items, entitlements) }
  claim if succeeds {
    agrees_with(result, settle(items, entitlements).resolution, entitlements)
  }

  resolution = settle(items, entitlements).resolution
  ideal = balance.ideal_settlement(resolution)
  proof if resolution is not :indivisible(_) {
    reached_is_the_fairest(resolution, items, entitlements)
  }

  settlements: List<Settlement> = if resolution is :indivisible(_) {
    workable.fairest_workable(items, entitlements)
  } else {
    [ideal]
  }

  offers = settlements.map(found => offer_of(found, ideal, entitlements))
  prove settlements_of(offers) == settlements
  offers
}

// Returns the curve of efficient trade-offs, with tied items in their listed order. Each party's
// points must add up to a hundred.
pub fn trade_offs(items: [Item]) -> Curve fails WrongTotal {
  claim terminates
  claim succeeds == adds_up(items)
  claim if fails WrongTotal(refusal) { explains(refusal, items) }
  claim if succeeds { spans(result, items) and is_frontier(result, items) }
  claim if succeeds { is_in_ratio_order(result.ranking) }
  claim if succeeds { keeps_listed_order(result.ranking, items) }

  efficient = curve.curve_of(items)
  proof curve_is_frontier(efficient, items)
  efficient
}

// Of items with the same ratio, those that are earlier in `order` go to the first party.
fn settle_in_order(order: [Item], entitlements: Entitlements, items: ProofOnly<[Item]>) -> Outcome
    fails WrongTotal {
  proved require is_permutation(order, items)
  claim succeeds == adds_up(items)
  claim if fails WrongTotal(refusal) { explains(refusal, items) }
  claim if succeeds { resolves(result.resolution, items, entitlements) }
  claim if succeeds {
    spans(result.curve, items) and is_frontier(result.curve, items)
  }

  claim if succeeds { follows(ideal_of(result.resolution), result.curve.ranking) }
  claim if succeeds { second_wants_all_it_gets(ideal_of(result.resolution)) }
  claim if succeeds { is_in_order(result, order) }

  efficient = curve.curve_of(order)
  proof curve_is_frontier(efficient, items)
  resolution = balance.balance(efficient, entitlements, items)
  proof if resolution is :indivisible(choice) {
    split_is_partway(choice.ideal, choice.item, efficient.ranking, order)
  }

  Outcome { resolution, curve: efficient }
}
