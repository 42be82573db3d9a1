// Compares the board with a model that's written from the spec, and shares none of its code.
import ./helpers { day }
import ./overview { Overview }

type Pick = Int where 0 <= it <= 3

type Step =
  | add(is_urgent: Bool)
  | move(card: u8, to: Pick)
  | mark_urgent(card: u8)
  | mark_blocked(card: u8)
  | pull
  | night

// Columns are numbered from the left, and the last is for finished cards.
const limits = [99_999, 1, 2, 99_999]
const last = 3

type ModelCard {
  column: Int = 0,
  is_urgent: Bool,
  is_blocked: Bool = false,
  age: Int = 0,
  idle: Int = 0,
}

type Model { cards: List<ModelCard> = [] }

fn Model.accepts(self, column: Int, is_urgent: Bool) -> Bool {
  there = @cards.filter(card => card.column == column)
  there.size < limits[column] or (is_urgent and not there.any(card => card.is_urgent))
}

fn Model.move(edit self, index: Int, to: Int) -> Bool {
  if to == @cards[index].column or not @accepts(to, @cards[index].is_urgent) { return false }
  card = @cards[index]
  @cards[index] = ModelCard { ..card, column: to, age: card.age + card.idle, idle: 0 }
  true
}

fn Model.suggestion(self) -> Int? {
  List
    .filled_by(@cards.size, i => i)
    .filter(i => @cards[i].column != last and not @cards[i].is_blocked)
    .filter(i => @accepts(@cards[i].column + 1, @cards[i].is_urgent))
    .max_by(i => (@cards[i].column, @cards[i].is_urgent, @cards[i].age, -i))
}

fn Model.is_old(self, card: ModelCard) -> Bool {
  younger = @cards.count(other => other.column == last and other.age < card.age)
  others = @cards.count(other => other.column == last and other.age >= card.age)
  card.column != last and younger > others
}

fn is_made(edit board: Board, change: Change, today: Int) -> Bool {
  apply(edit board, change, day(today)) catch _ { return false }
  true
}

test "limits, suggestions, ages and flags agree with the model" (steps: List<Step>) {
  var board = Board.new(), model = Model {}, today = 1
  order = copy board.layout.column_order
  apply(edit board, :layout(:set_limit(order[1], 1)), day(today))

  // Starting with a few cards lets a short run fill a column.
  opening: List<Step> = [:add(false), :add(false), :night, :add(false), :add(true), :add(true)]
  for step in opening + steps {
    match step {
      :add(is_urgent) => {
        expect is_made(edit board, :add_card("A card", 0, is_urgent), today)
        model.cards.push(ModelCard { is_urgent })
      }
      :move(pick, to) => {
        index = pick % model.cards.size
        wanted: CardChange = :move(order[model.cards[index].column], order[to])
        expect is_made(edit board, :card(index + 1, wanted), today) == model.move(index, to)
      }
      :mark_urgent(pick) => {
        index = pick % model.cards.size
        card = model.cards[index]
        ordinary = model.cards.count(other => other.column == card.column and not other.is_urgent)
        is_allowed = not card.is_urgent or ordinary < limits[card.column]
        expect is_made(edit board, :card(index + 1, :set_urgent(not card.is_urgent)), today)
          == is_allowed
        if is_allowed { model.cards[index].is_urgent = not card.is_urgent }
      }
      :mark_blocked(pick) => {
        index = pick % model.cards.size
        model.cards[index].is_blocked = not model.cards[index].is_blocked
        expect is_made(
          edit board,
          :card(index + 1, :set_blocked(model.cards[index].is_blocked)),
          today,
        )
      }
      :pull => if model.suggestion() is some(index) {
        from = model.cards[index].column
        expect is_made(edit board, :card(index + 1, :move(order[from], order[from + 1])), today)
        expect model.move(index, from + 1)
      }
      :night => {
        today += 1
        for edit card in model.cards {
          if card.column == last { card.idle += 1 } else { card.age += 1 }
        }
      }
    }

    seen = Overview.new(board, day(today))
    expect seen.suggestion?.index == model.suggestion()
    for index, card in board.cards {
      expected = model.cards[index]
      expect card.column() == order[expected.column]
      expect card.history.age(seen.today) == expected.age
      expect seen.is_old(card) == model.is_old(expected)
    }
  }
}
