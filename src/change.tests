// Makes the same changes to the board and to the model, and compares the two after each one.
import json
import ./helpers { day, doing, review, to_do }
import ./layout { Limit, done }
import ./model { Model, Place }
import ./overview { Overview }

// A pick chooses among all the cards, columns or lanes that there have ever been. So a step may
// name one that has gone, as a change does if a teammate has just removed it.
type Pick = u8
type SmallLimit = Int where 1 <= it <= 4

// What a team does all day. These come often enough to fill the columns.
type Work =
  | add(lane: Pick, is_urgent: Bool)
  | move(card: Pick, to: Pick)
  | mark_urgent(card: Pick)
  | mark_blocked(card: Pick)
  | mark_ready(card: Pick)
  | take_back(card: Pick)
  | pull
  | night

type Step =
  | work(Work)
  | retitle(card: Pick)
  | set_lane(card: Pick, lane: Pick)
  | delete(card: Pick)
  | stale_move(card: Pick, from: Pick, to: Pick)
  | stale_pull(card: Pick, to: Pick)
  | stale_mark(card: Pick, column: Pick, Bool)
  // A z or an x, and the y that answers the last one about that card, however long ago it was.
  | ask(card: Pick)
  | answer_take_back(card: Pick)
  | answer_delete(card: Pick)
  | stale(StaleEdit)
  | add_column(after: Pick)
  | rename_column(Pick)
  | set_limit(Pick, SmallLimit?)
  | set_work(Pick, Bool)
  | swap_columns(left: Pick)
  | remove_column(Pick)
  | add_lane(after: Pick)
  | rename_lane(Pick)
  | swap_lanes(upper: Pick)
  | remove_lane(Pick)

// An edit by someone who may have seen another title, name, lane, limit or order than is there now.
type StaleEdit =
  | retitle(card: Pick)
  | set_lane(card: Pick, from: Pick, to: Pick)
  | rename_column(Pick)
  | set_limit(Pick, from: SmallLimit?, to: SmallLimit?)
  | swap_columns(Pick, Pick)
  | remove_column(Pick)
  | rename_lane(Pick)
  | swap_lanes(Pick, Pick)
  | remove_lane(Pick)

type Pair {
  board: Board = Board.new(),
  model: Model = Model {},
  today: Int = 1,
  changes: Int = 0,
  // Each card as it was when it was last asked about.
  asked: Map<CardId, Card> = Map(),
}

fn Pair.card(self, pick: Pick) -> CardId { pick % @model.cards_made + 1 }
fn Pair.column(self, pick: Pick) -> ColumnId { pick % @model.columns_made }
fn Pair.lane(self, pick: Pick) -> LaneId { pick % @model.lanes_made }
fn Pair.new_name(self) -> Name { Name.of("Name {@changes}") else panic("it isn't blank") }

fn Pair.model_card(self, pick: Pick) -> read model.ModelCard? {
  @model.cards.first_where(card => card.id == @card(pick))
}

fn as_name(text: Str?) -> Name { Name.of(text else "Gone") else panic("it isn't blank") }
fn as_limit(limit: Int?) -> Limit? { limit.map(n => Limit(n)) }

fn place(places: [Place], id: Int) -> read Place? { places.first_where(each => each.id == id) }

// The column or lane after this one, or itself if there's none.
fn next_after(places: [Place], id: Size) -> Size {
  at = places.find_where(each => each.id == id) else return id
  places.get(at + 1)?.id else id
}

fn Pair.stale_change(self, stale: StaleEdit) -> Change {
  match stale {
    :retitle(card) => :card(@card(card), :set_title("Earlier", @new_name()))
    :set_lane(card, from, to) => :card(@card(card), :set_lane(@lane(from), @lane(to)))
    :rename_column(column) => :layout(:rename_column(@column(column), "Doing", @new_name()))
    :set_limit(column, from, to) =>
      :layout(:set_limit(@column(column), as_limit(from), as_limit(to)))
    :swap_columns(a, b) => :layout(:swap_columns(@column(a), @column(b)))
    :remove_column(column) => :layout(:remove_column(@column(column), "Doing"))
    :rename_lane(lane) => :layout(:rename_lane(@lane(lane), "Fixes", @new_name()))
    :swap_lanes(a, b) => :layout(:swap_lanes(@lane(a), @lane(b)))
    :remove_lane(lane) => :layout(:remove_lane(@lane(lane), "Fixes"))
  }
}

fn Pair.work_change(self, work: Work) -> Change? {
  match work {
    :add(lane, is_urgent) => :add_card(@new_name(), @lane(lane), is_urgent)
    :move(pick, to) => :card(@card(pick), :move(@model_card(pick)?.column else done, @column(to)))
    :mark_urgent(pick) => :card(@card(pick), :set_urgent(@model_card(pick)?.is_urgent != true))
    :mark_blocked(pick) => :card(@card(pick), :set_blocked(@model_card(pick)?.is_blocked != true))
    :mark_ready(pick) => {
      card = @model_card(pick)
      :card(@card(pick), :set_ready(card?.column else done, card?.is_ready != true))
    }
    :take_back(pick) => :card(@card(pick), :take_back((try @asked.get(@card(pick))).history))
    :pull => {
      (id, from, to) = try @model.suggestion()
      :card(id, :pull(from, to))
    }
    :night => none
  }
}

fn Pair.change_for(self, step: Step) -> Change? {
  match step {
    :work(work) => @work_change(work)
    :retitle(card) => :card(@card(card), :set_title(as_name(@model_card(card)?.title), @new_name()))
    :set_lane(card, lane) =>
      :card(@card(card), :set_lane(@model_card(card)?.lane else 0, @lane(lane)))
    :delete(card) | :answer_delete(card) => :card(@card(card), :delete(try @asked.get(@card(card))))
    :stale_move(card, from, to) => :card(@card(card), :move(@column(from), @column(to)))
    :stale_pull(card, to) =>
      :card(@card(card), :pull(@model_card(card)?.column else done, @column(to)))
    :stale_mark(card, column, is_ready) => :card(@card(card), :set_ready(@column(column), is_ready))
    :ask(_) => none
    :answer_take_back(card) => @work_change(:take_back(card))
    :stale(stale) => @stale_change(stale)
    :add_column(after) => :layout(:add_column(@new_name(), @column(after)))
    :rename_column(pick) => {
      id = @column(pick)
      :layout(:rename_column(id, as_name(place(@model.columns, id)?.name), @new_name()))
    }
    :set_limit(pick, limit) => {
      id = @column(pick)
      :layout(:set_limit(id, as_limit(place(@model.columns, id)?.limit), as_limit(limit)))
    }
    :set_work(column, is_work) => :layout(:set_work(@column(column), is_work))
    :swap_columns(left) =>
      :layout(:swap_columns(@column(left), next_after(@model.columns, @column(left))))
    :remove_column(pick) => {
      id = @column(pick)
      :layout(:remove_column(id, as_name(place(@model.columns, id)?.name)))
    }
    :add_lane(after) => :layout(:add_lane(@new_name(), @lane(after)))
    :rename_lane(pick) => {
      id = @lane(pick)
      :layout(:rename_lane(id, as_name(place(@model.lanes, id)?.name), @new_name()))
    }
    :swap_lanes(upper) => :layout(:swap_lanes(@lane(upper), next_after(@model.lanes, @lane(upper))))
    :remove_lane(pick) => {
      id = @lane(pick)
      :layout(:remove_lane(id, as_name(place(@model.lanes, id)?.name)))
    }
  }
}

fn is_made(edit board: Board, change: Change, today: Int) -> Bool {
  apply(edit board, change, day(today)) catch _ { return false }
  true
}

// Returns whether the change was made.
fn Pair.attempt(edit self, change: Change) -> Bool {
  @changes += 1
  made = is_made(edit @board, change, @today)
  expect made == @model.attempt(change)
  made
}

fn Pair.ask(edit self, id: CardId) {
  index = @board.find(id) else return
  @asked[id] = @board.cards[index]
  @model.cards[index].is_asked_about = true
}

fn Pair.run(edit self, steps: [Step]) {
  for step in steps {
    if step is :ask(pick) | :delete(pick) | :work(:take_back(pick)) { @ask(@card(pick)) }
    if @change_for(step) is some(change) {
      made = @attempt(change)

      // A suggestion can always be taken.
      expect made or step is not :work(:pull)
    } else if step is :work(:night) {
      @today += 1
      @model.pass_night()
    }

    @compare()
  }

  expect json.decode_saved<Board>(json.encode(@board)) == @board
}

fn Pair.compare(self) {
  shown = @board.layout
  expect @model.lanes == shown.lane_order.map(id => Place { id, name: shown.lanes[id] })
  expect @model.columns == shown.column_order.map(id => {
    column = shown.columns[id]
    Place { id, name: column.name, limit: column.limit, is_work: column.is_work }
  })

  seen = Overview.new(@board, day(@today))
  suggested = seen.suggestion.map(pull => {
    card = @board.cards[pull.index]
    (Int(card.id), Int(card.column()), Int(shown.column_order[pull.position]))
  })

  expect suggested == @model.suggestion()
  expect @board.cards.size == @model.cards.size
  for index, card in @board.cards {
    expected = @model.cards[index]
    expect card.id == expected.id and card.title == expected.title
    expect card.column() == expected.column and card.lane == expected.lane
    expect card.is_urgent == expected.is_urgent and card.is_blocked == expected.is_blocked
    expect card.history.is_ready() == expected.is_ready
    expect card.history.age(seen.today) == expected.age()
    expect card.history.days_in_progress(shown, seen.today) == @model.days_in_progress(expected)
    expect card.history.days_on_tile(shown, seen.today) == @model.days_on_tile(expected)
    expect card.history.days_by_column(seen.today).map((id, days) => (Int(id), days))
      == expected.nights.map((id, nights) => (id, nights))
    for id in 0..shown.columns.size {
      expect card.history.ready_days(id, seen.today) == (expected.ready_nights.get(id) else 0)
    }

    expect seen.is_old(card) == @model.is_old(expected)
  }

  // Each card is drawn once, where its column and lane cross, and unfinished ones are in order.
  for across, column in @model.columns {
    for down, lane in @model.lanes {
      there = @model.cards.filter(card => card.column == column.id and card.lane == lane.id)
      listed = seen.cells[across][down].map(index => Int(@board.cards[index].id))
      expect listed.sorted() == there.map(card => card.id)
      if column.id != model.finished {
        expect listed.reversed()
          == there.sorted_by(card => @model.priority(card)).map(card => card.id)
      }
    }
  }
}

// Starting with a few cards, and room for one in Doing, lets a short run fill a column.
fn with_five_cards() -> Pair {
  var pair = Pair {}
  expect pair.attempt(:layout(:set_limit(doing, 3, 1)))
  opening: List<Work> = [
    :add(0, false),
    :add(1, false),
    :night,
    :add(0, false),
    :add(0, true),
    :add(1, true),
  ]
  pair.run(opening.map(work => Step.work(work)))
  pair
}

// Doing is over its limit and Review is full. One card is blocked, and another is finished.
fn with_work_under_way() -> Pair {
  var pair = with_five_cards()
  for (id, to) in [(1, doing), (4, doing), (2, review), (5, review), (3, done)] {
    expect pair.attempt(:card(id, :move(to_do, to)))
  }

  pair.run([:work(:mark_blocked(1)), :work(:add(1, false)), :work(:night)])
  pair
}

test "limits, suggestions, ages and flags agree with the model" (steps: List<Work>) {
  var pair = with_five_cards()
  pair.run(steps.map(work => Step.work(work)))
}

test "they still do as cards are edited and deleted, and columns, limits and lanes change" (
  steps: List<(Work, Step)>,
) {
  var pair = with_work_under_way()
  for (work, step) in steps { pair.run([:work(work), step]) }
}
