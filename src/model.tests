// A slow, plain board that's written from SPEC.md and NOTES.md. It takes the same changes as the
// real one and shares none of its code. It has no dates, and counts each night as it passes.
import ./change { CardChange, Change }
import ./layout { LayoutChange }

// A column, or a lane, which has no limit and isn't for work.
pub data Place { id: Int, name: Text, limit: Int? = none, is_work: Bool = false }

pub data ModelCard {
  id: Int,
  title: Text,
  lane: Int,
  column: Int,
  is_urgent: Bool,
  is_blocked: Bool = false,
  is_ready: Bool = false,
  // The nights that it has spent in each column that it has been in.
  nights: Map<Int, Int>,
  // Those of them on which it was ready.
  ready_nights: Map<Int, Int> = Map(),
  // The nights that it has lain finished, which count only if it's reopened.
  idle: Int = 0,
  // Its age when it first came to each column that it has been in.
  arrivals: Map<Int, Int>,
  // For each of its moves and marks, the card as it would be by now if it had stopped short of
  // that.
  unmoved: List<ModelCard> = [],
  // Whether z or x has asked about it since its history last changed.
  is_asked_about: Bool = false,
}

fn ModelCard.begin_line(edit self) {
  @is_asked_about = false
  @unmoved.push(ModelCard { ..self, unmoved: [] })
}

fn ModelCard.pass_night(edit self) {
  if @column == finished { @idle += 1 } else { @nights.increment(@column) }
  if @is_ready { @ready_nights.increment(@column) }
  for edit card in @unmoved { card.pass_night() }
}

pub fn ModelCard.age(self) -> Int { @nights.values().sum() }

pub const finished = 0

// Columns are listed from the left and lanes from the top. It starts as a new board does.
pub data Model {
  columns: List<Place> = [
    Place { id: 1, name: "To do" },
    Place { id: 2, name: "Doing", limit: 3, is_work: true },
    Place { id: 3, name: "Review", limit: 2, is_work: true },
    Place { id: finished, name: "Done" },
  ],
  lanes: List<Place> = [Place { id: 0, name: "Features" }, Place { id: 1, name: "Fixes" }],
  removed_columns: List<Place> = [],
  cards: List<ModelCard> = [],
  columns_made: Int = 4,
  lanes_made: Int = 2,
  cards_made: Int = 0,
}

type Refused {}

fn insist(condition: Bool) {
  if not condition { fail Refused {} }
}

fn position(places: [Place], id: Int) -> Int {
  places.find_where(place => place.id == id) else fail Refused {}
}

fn rename(edit places: [Place], id: Int, from: Str, to: Str) {
  edit place = places[position(places, id)]
  insist(place.name == from)
  place.name = to
}

fn swap_neighbors(edit places: [Place], first: Int, second: Int) {
  at = position(places, first)
  insist(places.get(at + 1)?.id == second)
  places.swap(at, at + 1)
}

fn Model.accepts(self, column: Place, is_urgent: Bool) -> Bool {
  limit = column.limit else return true
  there = @cards.filter(card => card.column == column.id)
  there.size < limit or (is_urgent and not there.any(card => card.is_urgent))
}

fn Model.is_work(self, id: Int) -> Bool {
  @columns.any(column => column.id == id and column.is_work)
}

// Whether every card is in a column, and each column is within its limit but for one urgent card.
fn Model.is_sound(self) -> Bool {
  @cards.all(card => @columns.any(column => column.id == card.column)) and @columns.all(column => {
    limit = column.limit else return true
    there = @cards.filter(card => card.column == column.id)
    there.size <= limit + if there.any(card => card.is_urgent) { 1 } else { 0 }
  })
}

// Returns whether the change was made.
pub fn Model.attempt(edit self, change: Change) -> Bool {
  var next = copy self
  next.make(change) catch _ { return false }
  if not next.is_sound() { return false }
  self = next
  true
}

fn Model.make(edit self, change: Change) {
  match change {
    :add_card(title, lane, is_urgent) => {
      insist(@lanes.any(each => each.id == lane) and @accepts(@columns[0], is_urgent))
      @cards_made += 1
      column = @columns[0].id
      nights = Map.of_pairs([(column, 0)])
      @cards.push(ModelCard {
        id: @cards_made,
        title,
        lane,
        column,
        is_urgent,
        nights,
        arrivals: nights,
      })
    }
    :card(id, wanted) => {
      @change_card(@cards.find_where(card => card.id == id) else fail Refused {}, wanted)
    }
    :layout(wanted) => @arrange(wanted)
  }
}

fn Model.change_card(edit self, index: Int, change: CardChange) {
  match change {
    :move(from, to) => @move(index, from, to)
    :pull(from, to) => {
      insist(not @cards[index].is_blocked and (@cards[index].is_ready or not @is_work(from)))
      @move(index, from, to)
    }
    :set_ready(column, is_ready) => {
      insist(@cards[index].column == column and @is_work(column))
      if @cards[index].is_ready != is_ready { @cards[index].begin_line() }
      @cards[index].is_ready = is_ready
    }
    :take_back(_) => @take_back(index)
    :set_lane(from, to) => {
      insist(replace(edit @cards[index].lane, @lanes[position(@lanes, to)].id) == from)
    }
    :set_title(from, to) => insist(replace(edit @cards[index].title, to) == from)
    :set_urgent(is_urgent) => @cards[index].is_urgent = is_urgent
    :set_blocked(is_blocked) => @cards[index].is_blocked = is_blocked
    :delete(seen) => {
      card = @cards.remove(index)
      insist(card.title == seen.title and card.lane == seen.lane and card.is_asked_about)
      insist(card.is_urgent == seen.is_urgent and card.is_blocked == seen.is_blocked)
    }
  }
}

fn Model.move(edit self, index: Int, from: Int, to: Int) {
  insist(@cards[index].column == from and from != to)
  insist(@accepts(@columns[position(@columns, to)], @cards[index].is_urgent))
  edit card = @cards[index]
  card.begin_line()
  card.nights.get_or_insert(from, 0) += replace(edit card.idle, 0)
  _ = card.nights.get_or_insert(to, 0)
  age = card.age()
  _ = card.arrivals.get_or_insert(to, age)
  card.column = to
  card.is_ready = false
}

fn Model.take_back(edit self, index: Int) {
  var card = copy @cards[index]
  insist(card.is_asked_about)
  back = card.unmoved.pop() else fail Refused {}
  column = @columns[position(@columns, back.column)]
  insist(back.column == card.column or @accepts(column, card.is_urgent))
  insist(column.is_work or not back.is_ready)
  @cards[index] = ModelCard {
    ..back,
    title: card.title,
    lane: card.lane,
    is_urgent: card.is_urgent,
    is_blocked: card.is_blocked,
    unmoved: card.unmoved,
  }
}

fn Model.arrange(edit self, change: LayoutChange) {
  unfinished = copy @columns[..@columns.size - 1]
  match change {
    :add_column(name, after) => {
      at = if after == finished { unfinished.size } else { position(unfinished, after) + 1 }
      @columns.insert(at, Place { id: @columns_made, name })
      @columns_made += 1
    }
    :rename_column(id, from, to) => rename(edit @columns, id, from, to)
    :set_limit(id, from, to) => {
      edit column = @columns[position(unfinished, id)]
      insist(column.limit == from)
      column.limit = to
    }
    :set_work(id, is_work) => {
      insist(is_work or not @cards.any(card => card.column == id and card.is_ready))
      @columns[position(unfinished, id)].is_work = is_work
    }
    :swap_columns(left, right) => {
      insist(right != finished)
      swap_neighbors(edit @columns, left, right)
    }
    :remove_column(id, seen) => {
      insist(unfinished.size > 1 and unfinished[position(unfinished, id)].name == seen)
      @removed_columns.push(@columns.remove(position(unfinished, id)))
    }
    :add_lane(name, after) => {
      @lanes.insert(position(@lanes, after) + 1, Place { id: @lanes_made, name })
      @lanes_made += 1
    }
    :rename_lane(id, from, to) => rename(edit @lanes, id, from, to)
    :swap_lanes(upper, lower) => swap_neighbors(edit @lanes, upper, lower)
    :remove_lane(id, seen) => {
      insist(@lanes.size > 1)
      insist(@lanes.remove(position(@lanes, id)).name == seen)
      for edit card in @cards {
        if card.lane == id { card.lane = @lanes[0].id }
      }
    }
  }
}

pub fn Model.pass_night(edit self) {
  for edit card in @cards { card.pass_night() }
}

pub fn Model.days_in_progress(self, card: ModelCard) -> Int? {
  for_work = (@columns + @removed_columns).filter(column => column.is_work)
  waited = try for_work.filter_map(column => card.arrivals.get(column.id)).min()
  card.age() - waited
}

fn Model.goes_by_age(self) -> Bool { @columns.all(column => not column.is_work) }

pub fn Model.days_on_tile(self, card: ModelCard) -> Int {
  if @goes_by_age() { card.age() } else { @days_in_progress(card) else card.age() }
}

// The highest goes first.
pub fn Model.priority(self, card: ModelCard) -> (Bool, Bool, Int, Int) {
  is_started = not @goes_by_age() and @days_in_progress(card) is not none
  (card.is_urgent, is_started, @days_on_tile(card), -card.id)
}

// The number of the card to pull, the column that it's in, and the one that it should go to.
pub fn Model.suggestion(self) -> (Int, Int, Int)? {
  for at in reverse 1..@columns.size {
    (from, to) = (@columns[at - 1], @columns[at])
    free = @cards.filter(card => {
      card.column == from.id
        and not card.is_blocked
        and (card.is_ready or not from.is_work)
        and @accepts(to, card.is_urgent)
    })

    if free.max_by(card => @priority(card)) is some(best) { return (best.id, from.id, to.id) }
  }

  none
}

pub fn Model.is_old(self, card: ModelCard) -> Bool {
  if not @goes_by_age() and @days_in_progress(card) is none { return false }
  compared = @cards.filter(other => {
    other.column == finished and (@goes_by_age() or @days_in_progress(other) is not none)
  })

  quicker = compared.count(other => @days_on_tile(other) < @days_on_tile(card))
  card.column != finished and quicker > compared.size - quicker
}
