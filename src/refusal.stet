import ./layout { Name }

// Why a change wasn't made. Those that are about a column have its name.
pub type Refusal =
  | full(Name)
  | has_urgent_card(Name)
  | only_urgent_card(Name)
  | limit_too_low(Name)
  | not_empty(Name)
  | not_work(Name)
  | has_ready_card(Name)
  | done_is_fixed(Name)
  | done_is_not_work(Name)
  | removed(Name)
  | only_added
  | last_column
  | last_lane
  | out_of_card_numbers
  | too_many_taken_back
  // The change was meant for a board that someone else has changed since.
  | outdated

pub fn Refusal.message(self) -> Text {
  match self {
    :full(column) => "{column} is full. Finish something there first."
    :has_urgent_card(column) => "{column} is full, and takes just one urgent card at a time."
    :only_urgent_card(column) => "{column} is over its limit, which only an urgent card may be."
    :limit_too_low(column) => "{column} holds more cards than that. Move some out first."
    :not_empty(column) => "{column} still has cards. Move them out first."
    :not_work(column) => "{column} isn't a work column, so a card can't be ready there."
    :has_ready_card(column) => "{column} holds a ready card, so it stays a work column."
    :done_is_fixed(column) => "{column} is for finished cards, so it stays last and has no limit."
    :done_is_not_work(column) => "{column} is for finished cards, so it can't be a work column."
    :removed(column) => "{column} has been removed, so the card can't go back there."
    :only_added => "Adding a card can't be taken back. Press x to delete it."
    :last_column => "A board needs a column to start in."
    :last_lane => "A board needs a lane."
    :out_of_card_numbers => "There are no card numbers left."
    :too_many_taken_back => "This card has had as many lines taken back as can be counted."
    :outdated => "Someone else has just changed that. Take another look."
  }
}
