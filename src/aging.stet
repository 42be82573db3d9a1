// Flags the cards that are older than most finished ones were.
import time { Date }
import ./board { Card }

// Whether a card of this age is older than most finished cards were, which means more than half.
spec fn is_older_than_most(age: Int, cards: [Card], today: Date) -> Bool {
  finished = cards.filter(card => card.history.is_finished())
  2 * finished.count(card => card.history.age(today) < age) > finished.size
}

// Returns the age that most finished cards didn't pass, or none if there are none.
pub fn usual_age(cards: [Card], today: Date) -> Int? {
  claim every age: Int {
    (result is some(usual) and age > usual) == is_older_than_most(age, cards, today)
  }

  finished = cards.filter(card => card.history.is_finished())
  ages = finished.map(card => card.history.age(today))
  upper_median(ages)
}

pub fn is_old(card: Card, usual: Int?, today: Date) -> Bool {
  not card.history.is_finished() and usual is some(days) and card.history.age(today) > days
}

pub proof fn old_means_older_than_most(cards: [Card], card: Card, today: Date) {
  claim is_old(card, usual_age(cards, today), today)
    == (not card.history.is_finished()
      and is_older_than_most(card.history.age(today), cards, today))
}

fn upper_median(ages: [Int]) -> Int? {
  claim (result is none) == ages.is_empty()
  claim if result is some(median) {
    every age: Int {
      (age > median) == (2 * ages.count(other => other < age) > ages.size)
    }
  }

  sorted = ages.sorted()
  prove every age: Int {
    if sorted.size > 0 {
      (age > sorted[sorted.size / 2]) == (2 * ages.count(other => other < age) > ages.size)
    }
  } by {
    if sorted.size > 0 { count_below(sorted, sorted.size / 2, age) }
  }

  sorted.get(sorted.size / 2)
}

// In a sorted list, the items below a bound are the first ones.
proof fn count_below(sorted: [Int], index: Int, bound: Int) {
  require sorted.is_sorted(), 0 <= index < sorted.size
  claim (sorted[index] < bound) == (sorted.count(item => item < bound) > index)
}
