# Notes

## Open questions about the spec
- **What does "just one of those at a time" count?** We take the strict reading, column by column: a
  full column takes an urgent card only if it holds no urgent card already, however that one got
  there. Two columns may each be over their limit at once.
- **Is "most finished ones" more than half?** We take it so. Many teams use 85%, which flags fewer
  cards, and later.
- **When does a card's age begin?** On the day that it's added, and not when work starts, since its
  days in every column, the first included, have to add up to its age.
- **May a limit be set below what the column holds?** We refuse that, so that rule 1 has no
  exception. A team lowers a limit as the cards drain.

## Rules that must always hold
1. A full column accepts only an urgent card, and just one of those at a time. So no column is ever
   over its limit by more than one card, and that card is urgent.
2. A blocked card is never suggested.
3. The suggested card can really be pulled, and none further to the right can.
4. A card's days in each column add up to its age, even after it has moved backward.
5. A card is flagged as old exactly when it's unfinished, and older than most finished cards were.
6. A change that the board has shown is never lost, even if a teammate has the same board open.
