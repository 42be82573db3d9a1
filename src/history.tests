import ./helpers { day, doing, review, to_do }

// A card that was added to "To do" on day 1, and then moved to these columns on these days.
fn moved(moves: [(ColumnId, Int)]) -> History {
  var history = History.new(to_do, day(1))
  for (column, number) in moves { history.record(column, day(number)) }
  history
}

test "a card that moves backward adds to the days that it had in that column" {
  history = moved([(doing, 3), (review, 6), (doing, 7), (review, 11)])
  expect history.days_by_column(day(12)) == Map.of_pairs([(to_do, 2), (doing, 7), (review, 2)])
  expect history.age(day(12)) == 11
}

test "a finished card stops aging" {
  history = moved([(doing, 3), (done, 6)])
  expect history.age(day(6)) == 5 and history.age(day(600)) == 5
  expect history.days_by_column(day(600)) == Map.of_pairs([(to_do, 2), (doing, 3), (done, 0)])
}

test "a reopened card counts the days that it lay finished" {
  history = moved([(done, 2), (doing, 10)])
  expect history.age(day(11)) == 10
  expect history.days_by_column(day(11)) == Map.of_pairs([(to_do, 1), (done, 8), (doing, 1)])
}

test "a clock that's behind gives no negative days" {
  history = moved([(doing, 10), (review, 4)])
  expect history.latest() == Move { to: review, on: day(10) }
  expect history.days_by_column(day(-5)) == Map.of_pairs([(to_do, 9), (doing, 0), (review, 0)])
}

test "the longest life that the calendar allows" {
  history = History.new(to_do, Date { year: 0, month: 1, day: 1 })
  expect history.age(Date { year: 9999, month: 12, day: 31 }) == 3_652_424
}

type AnyColumn = Int where 0 <= it <= 3
type Step = night | move(AnyColumn)

test "the days match a count of where the card spent each night" (steps: List<Step>) {
  var history = History.new(to_do, day(1)), today = 1, column = to_do
  var nights = [0; 4], nights_finished = 0
  for step in steps {
    match step {
      :night => {
        today += 1
        if column == done { nights_finished += 1 } else { nights[column] += 1 }
      }
      :move(to) => {
        // Nights in Done count only once the card has moved again.
        nights[done] += replace(edit nights_finished, 0)
        column = to
        history.record(to, day(today))
      }
    }

    days = history.days_by_column(day(today))
    for id, count in nights { expect (days.get(id) else 0) == count }
    expect history.age(day(today)) == nights.sum()
  }
}
