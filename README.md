# Task board with limits

A full-screen terminal board of columns and swimlanes, for a small team that starts more than it
finishes. It enforces limits on work in progress, dates every move, flags cards that are older than
most finished ones were, suggests the next card to pull, and reports the time spent in each column.

     To do 1           │ Doing 3/3 full    │ Review 1/2        │ Done 2
     Features ─────────┼───────────────────┼───────────────────┼────────────────────
     Invite a teammate…│ Dark mode         │→Export to CSV     │ Sign-up form
      #7 2d            │  #4 5d            │  #3 17d old       │  #1 6d
     Fixes ────────────┼───────────────────┼───────────────────┼────────────────────
                       │ Crash at login    │                   │ Typo in footer
                       │  #6 1d urgent     │                   │  #2 2d
                       │ Slow search       │                   │
                       │  #5 4d blocked    │                   │

## Running it

    stet build
    tmp/main              # keeps the board in board.json
    tmp/main team.json    # or in a file that you name

Each change is saved as it's made. Several people can have one file open, and see each other's
changes within a second or so.

| Key | What it does |
|-|-|
| Arrows, or `h` `j` `k` `l` | Move the cursor |
| Shift-arrows, or `H` `J` `K` `L` | Carry the card to the next column or lane |
| `m` | Move the card to any column |
| `p` | Pull the suggested card, which is marked `→` |
| `n`, `N` | Add a card, or an urgent one |
| `b`, `u` | Mark the card blocked or urgent, or take the mark off |
| `e`, `x` | Edit its title, or delete it |
| Enter | Show its moves, and its days in each column |
| `r` | Report the time spent in each column |
| `s` | Set up columns, limits and lanes |
| `?`, `q` | List the keys, or quit |

Where there's no room for words, `!` means urgent, `✗` blocked and `*` old.

## What's proved
- A move to another column is accepted exactly when that column has room, or the card is urgent and
  no urgent card is there. A new card is never accepted otherwise. No column is ever over its limit
  by more than one card, which is urgent. A refused change leaves the board as it was.
- A blocked or finished card is never suggested. The suggested card can be pulled, none can be
  pulled further to the right, and there's a suggestion whenever there can be. Within a column,
  urgent cards come first, and then the oldest.
- A card's days in each column are never negative and add up to its age, whatever its moves. The
  report's days add up to the ages of all the cards. That each day goes to the right column is only
  tested.
- A card counts as old exactly when it's unfinished, and older than over half of the finished cards
  were.

## What's only tested or checked
- The screen and the keys are tested, including that they show the answers above.
- Saving is tested with crashes, power cuts, a full disk and several copies at once.
- A file is checked each time it's read. One that's damaged, or was edited to break a limit, is
  refused and left alone.
- The built program is run on a board of 20,000 cards.

NOTES.md has the choices that were made where the spec is silent.
