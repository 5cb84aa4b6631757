// Divides disputed items between two parties by the adjusted winner procedure.

pub module

import ./balance { balance }
import ./curve
import ./dispute
import ./fraction
import ./settlement

pub type Corner = curve.Corner
pub type Curve = curve.Curve
pub type Fraction = fraction.Fraction
pub type Item = dispute.Item
pub type Party = dispute.Party
pub type Points = dispute.Points
pub type Settlement = settlement.Settlement
pub type Split = settlement.Split
pub type WrongTotal = dispute.WrongTotal

pub data Outcome { settlement: Settlement, curve: Curve }

// Divides the items so that the parties are equally satisfied. Each party's points must add up to a
// hundred.
pub fn settle(items: [Item]) -> Outcome fails WrongTotal {
  efficient = trade_offs(items)
  Outcome { settlement: balance(efficient), curve: efficient }
}

// Returns every efficient way to divide the items. Each party's points must add up to a hundred.
pub fn trade_offs(items: [Item]) -> Curve fails WrongTotal { curve.curve_of(items) }
