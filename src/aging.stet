// Flags the cards that have been in progress for longer than most finished ones were. On a board
// with no work column, it goes by their ages.
import time { Date }
import ./board { Card }
import ./layout { Layout }

// Whether a card of this age is older than most finished cards were, which means more than half.
spec fn is_older_than_most(age: Int, cards: [Card], today: Date) -> Bool {
  finished = cards.filter(card => card.history.is_finished())
  2 * finished.count(card => card.history.age(today) < age) > finished.size
}

// Returns the age that most finished cards didn't pass, or none if there are none.
pub fn usual_age(cards: [Card], today: Date) -> Int? {
  claim every age: Int {
    (result is some(usual) and age > usual) == is_older_than_most(age, cards, today)
  }

  ages = cards.filter_map(card => if card.history.is_finished() {
    card.history.age(today)
  } else {
    none
  })

  upper_median(ages)
}

spec fn count_started_and_finished(cards: [Card], shown: Layout, today: Date) -> Int {
  cards.count(card => {
    card.history.is_finished() and card.history.days_in_progress(shown, today) is not none
  })
}

spec fn count_quicker(days: Int, cards: [Card], shown: Layout, today: Date) -> Int {
  cards.count(card => {
    card.history.is_finished()
      and card.history.days_in_progress(shown, today) is some(taken)
      and taken < days
  })
}

// Whether that's more days in progress than over half of the finished cards that were started.
spec fn is_slower_than_most(days: Int, cards: [Card], shown: Layout, today: Date) -> Bool {
  2 * count_quicker(days, cards, shown, today) > count_started_and_finished(cards, shown, today)
}

// The days in progress of each finished card that was started.
pub fn days_taken(cards: [Card], shown: Layout, today: Date) -> List<Int> {
  claim result.size == count_started_and_finished(cards, shown, today)
  claim every days: Int {
    result.count(taken => taken < days) == count_quicker(days, cards, shown, today)
  }

  cards.filter_map(card => {
    if card.history.is_finished() { card.history.days_in_progress(shown, today) } else { none }
  })
}

// Returns the days in progress that most of those didn't pass, or none if there are none.
pub fn usual_progress(cards: [Card], shown: Layout, today: Date) -> Int? {
  claim every days: Int {
    (result is some(usual) and days > usual) == is_slower_than_most(days, cards, shown, today)
  }

  upper_median(days_taken(cards, shown, today))
}

// A card is old once it has more counted days than this.
pub fn usual_days(cards: [Card], shown: Layout, today: Date) -> Int? {
  if shown.has_work_column() {
    usual_progress(cards, shown, today)
  } else {
    usual_age(cards, today)
  }
}

pub fn is_old(card: Card, usual: Int?, shown: Layout, today: Date) -> Bool {
  not card.history.is_finished()
    and usual is some(most)
    and card.history.counted_days(shown, today) is some(days)
    and days > most
}

pub proof fn old_means_older_than_most(cards: [Card], card: Card, shown: Layout, today: Date) {
  require not shown.has_work_column()
  claim is_old(card, usual_days(cards, shown, today), shown, today)
    == (not card.history.is_finished()
      and is_older_than_most(card.history.age(today), cards, today))
}

pub proof fn old_means_slower_than_most(cards: [Card], card: Card, shown: Layout, today: Date) {
  require shown.has_work_column()
  claim is_old(card, usual_days(cards, shown, today), shown, today)
    == (not card.history.is_finished()
      and card.history.days_in_progress(shown, today) is some(days)
      and is_slower_than_most(days, cards, shown, today))
}

fn upper_median(ages: [Int]) -> Int? {
  claim (result is none) == ages.is_empty()
  claim if result is some(median) {
    every age: Int {
      (age > median) == (2 * ages.count(other => other < age) > ages.size)
    }
  }

  sorted = ages.sorted()
  prove every age: Int {
    if sorted.size > 0 {
      (age > sorted[sorted.size / 2]) == (2 * ages.count(other => other < age) > ages.size)
    }
  } by {
    if sorted.size > 0 { count_below(sorted, sorted.size / 2, age) }
  }

  sorted.get(sorted.size / 2)
}

// In a sorted list, the items below a bound are the first ones.
proof fn count_below(sorted: [Int], index: Int, bound: Int) {
  require sorted.is_sorted(), 0 <= index < sorted.size
  claim (sorted[index] < bound) == (sorted.count(item => item < bound) > index)
}
