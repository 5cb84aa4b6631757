import ./tests/answers { names }
import ./tests/disputes { Drafts, dispute_of, indivisible, whole_divisions }

fn first_lists(items: [Item]) -> List<Text> {
  efficient_allotments(items).map(allotment => names(allotment.first).join(" "))
}

test "with no items, there's one allotment" { expect efficient_allotments([]) == [Allotment {}] }

test "an allotment that another improves on is left out" {
  items = [indivisible("kiln", 30, 70), indivisible("van", 70, 30)]
  expect first_lists(items) == ["kiln van", "van", ""]
}

test "of allotments with the same points, earlier items go to the first party" {
  items = [indivisible("a", 25, 25), indivisible("b", 50, 50), indivisible("c", 25, 25)]
  expect first_lists(items) == ["a b c", "a b", "a c", "a", ""]
}

test "each efficient pair of points appears once" (drafts: Drafts) {
  items = dispute_of(drafts)
  pairs = whole_divisions(items)
  efficient = pairs.filter(a => pairs.all(b => a == b or b.0 < a.0 or b.1 < a.1))
  found = efficient_allotments(items).map(allotment => {
    (allotment.first.sum(item => item.first), allotment.second.sum(item => item.second))
  })

  expect found.sorted() == Set.of(efficient).keys().sorted()
}
