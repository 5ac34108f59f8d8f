const fussy = Order { berries: :exactly(2), nuts: :exactly(0), butter: :at_least(1) }

test "a piece has to meet every wish" {
  expect fussy.accepts(Tally { berries: 2, butter: each(1, 5) })
  expect not fussy.accepts(Tally { berries: each(1, 3), butter: 1 })
  expect not fussy.accepts(Tally { berries: 2, nuts: 1, butter: 1 })
  expect not fussy.accepts(Tally { berries: 2 })
}

test "a topping that an order doesn't mention doesn't matter" {
  expect Order { nuts: :exactly(1) }.accepts(Tally { berries: each(0, 4), nuts: 1 })
}

test "wishes read as a guest would say them" {
  expect Kind.all.filter_map(kind => fussy.wish(kind).in_words(kind))
    == ["2 berries", "no nuts", "1+ butter"]
  expect Wish.exactly(1).in_words(:berry) == "1 berry"
  expect Wish.at_least(2).in_words(:nut) == "2+ nuts"
  expect Wish.any_amount.in_words(:nut) is none
}
