import ./helpers { played, toaster }

// The flood has more answers than there are endings to pass through it.
test "the walkthroughs and one more game give every answer, and so come to hold every belief" {
  games = reached.map(ending => moves_to(ending)) + [toaster.moves() + [Move.choose(:moor)]]
  choice = each(Choice.all)
  giver = games.first_where(moves => moves.has(:choose(choice))) else panic("no game gives it")
  expect played(Tale(), giver).choices.has(choice)
}
