// Why completing each allotment finds a settlement that's as fair as any workable division.
import ../allotment { Allotment }
import ../dispute { Item }
import ../rules { adds_up, first_total, second_total }
import ../workable { is_unwanted, may_be_split, stays_whole }
import ./allotting { allots }

pub spec fn wanted(items: [Item]) -> [Item] { items.filter(item => not is_unwanted(item)) }

pub spec fn arranged(allotment: Allotment, ranking: [Item]) -> [Item] {
  allotment.first + ranking + allotment.second
}

pub proof fn unwanted_change_nothing(items: [Item]) {
  claim is_permutation(wanted(items) + items.filter(is_unwanted), items)
  claim first_total(items.filter(is_unwanted)) == 0
}

pub proof fn only_unwanted_are_left_out(allotment: Allotment, ranking: [Item], items: [Item]) {
  require adds_up(items),
    allots(allotment, items.filter(stays_whole)),
    is_permutation(ranking, items.filter(may_be_split))
  claim is_permutation(arranged(allotment, ranking), wanted(items))
  claim adds_up(arranged(allotment, ranking))

  prove adds_up(wanted(items))
  prove is_permutation(arranged(allotment, ranking), wanted(items))

  permutation_sum(arranged(allotment, ranking), wanted(items), item => item.first)
  permutation_sum(arranged(allotment, ranking), wanted(items), item => item.second)
}
