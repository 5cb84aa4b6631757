// Divides disputed items between two parties by the adjusted winner procedure.

pub module

import ./curve
import ./dispute

pub type Corner = curve.Corner
pub type Curve = curve.Curve
pub type Item = dispute.Item
pub type Party = dispute.Party
pub type Points = dispute.Points
pub type WrongTotal = dispute.WrongTotal

// Returns every efficient way to divide the items. Each party's points must add up to a hundred.
pub fn trade_offs(items: [Item]) -> Curve fails WrongTotal { curve.curve_of(items) }
