// Who wins what. This knows nothing of claims or of the store, and the same seed always gives the
// same result.
import random

// An item that's free to be drawn, with its entrants' ids.
pub data Lot { number: Int, entrants: List<Text> } where entrants.size > 0

// Someone who has won is passed over afterward. So the most wanted items go first, and nobody loses
// their chance of a jacket by having asked for a sock as well. Ties go by number.
pub fn running_order(lots: [Lot]) -> List<Lot> {
  claim is_permutation(result, lots)
  claim every i in 1..result.size { result[i - 1].entrants.size >= result[i].entrants.size }

  lots.sorted_by(lot => (-lot.entrants.size, lot.number))
}

// Returns each lot's winner. `past_winners` are those who had won something before this draw.
pub fn draw(lots: [Lot], past_winners: [Text], seed: u64) -> List<Text> {
  // Every lot goes to one of its own entrants.
  claim result.size == lots.size
  claim every i in 0..lots.size { lots[i].entrants.has(result[i]) }

  // Nobody loses a lot to an earlier winner while they've won nothing themselves.
  claim every i in 0..lots.size { is_fair(lots[i], result[i], past_winners + result[..i]) }

  var rng = random.new(seed), winners = List<Text>()
  for lot in lots {
    names = hat_for(lot, id => past_winners.has(id) or winners.has(id))
    winners.push(names[rng.below(names.size)])
  }

  winners
}

pub spec fn is_fair(lot: Lot, winner: Text, earlier_winners: [Text]) -> Bool {
  not earlier_winners.has(winner) or every rival in lot.entrants { earlier_winners.has(rival) }
}

// Returns the entrants who have a chance, which is the same for each of them.
fn hat_for(lot: Lot, has_won: pure fn(Text) -> Bool) -> List<Text> {
  empty_handed = lot.entrants.filter(id => not has_won(id))
  if empty_handed.is_empty() { lot.entrants } else { empty_handed }
}
