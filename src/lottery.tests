fn lot_for(number: Int, entrants: Str) -> Lot {
  Lot { number, entrants: entrants.words().list().map(name => Text(name)) }
}

// Returns how often `name` wins the last lot, in 3,000 draws.
fn wins(name: Str, lots: [Lot], past_winners: [Text]) -> Int {
  var count = 0
  for seed in 0..3_000 {
    if draw(lots, past_winners, u64(seed)).last() == name { count += 1 }
  }

  count
}

expect draw([], ["ann"], 1).is_empty()

test "those who have won nothing share the chances equally" {
  lots = [lot_for(1, "ann bo cy di")]
  expect wins("bo", lots, ["bo"]) == 0
  expect 900 < wins(each("ann", "cy", "di"), lots, ["bo"]) < 1_100
}

test "if every entrant has won, they all have the same chance, however much they've won" {
  expect 1_400 < wins(each("ann", "bo"), [lot_for(1, "ann bo")], ["ann", "ann", "bo"]) < 1_600
}

test "three people who all want three things get one each" (seed: u64) {
  lots = [1, 2, 3].map(number => lot_for(number, "ann bo cy"))
  expect draw(lots, [], seed).sorted() == ["ann", "bo", "cy"]
}

test "the most wanted item is drawn first, and a tie goes by number" {
  lots = [lot_for(4, "ann"), lot_for(9, "ann bo cy"), lot_for(2, "bo"), lot_for(5, "ann bo")]
  expect running_order(lots).map(lot => lot.number) == [9, 5, 2, 4]
}
