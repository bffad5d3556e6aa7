import ./puzzle_id { PuzzleId }
import ./sheet { Mark }

type Pair = Int where 0 <= it < 2
type Trio = Int where 0 <= it < 3
data Turn { tab: Pair, puzzle: Trio, is_full: Bool }

// Version 0 is a blank board, and no two versions are alike.
fn game_of(puzzle: Int, version: Int) -> SavedGame {
  marks = Map.of(List.filled_by(version, tile => Int(tile)), tile => (tile, Mark { digit: 1 }))
  SavedGame {
    id: PuzzleId { level: :gentle, number: puzzle + 1 },
    totals: [],
    sheet: Sheet { marks },
  }
}

fn versions_on(shelf: Shelf) -> List<Int> {
  List.filled_by(3, puzzle => Int(saved_sheet(game_of(puzzle, 0), shelf).marks.size))
}

// The model goes by the order of events, and never compares sheets.
test "two tabs show their own work, and save all that the other didn't save first" (
  turns: List<Turn>,
) {
  var saved = Shelf {}, backlogs = [Backlog(), Backlog()]
  var latest: List<Int> = [0, 0, 0], unsaved = Map<(Int, Int), Int>(), overtaken = Set<(Int, Int)>()
  for at, turn in turns {
    edit backlog = backlogs[turn.tab]
    backlog.add(game_of(turn.puzzle, at + 1), saved)
    merged = backlog.merged_with(saved)
    backlog.settle(saved, was_written: not turn.is_full)
    if not turn.is_full { saved = merged }

    unsaved[(turn.tab, turn.puzzle)] = at + 1
    for puzzle in 0..3 {
      if turn.is_full or overtaken.has((turn.tab, puzzle)) { continue }
      latest[puzzle] = unsaved.swap_remove((turn.tab, puzzle)) else continue
      if unsaved.has((1 - turn.tab, puzzle)) { overtaken.add((1 - turn.tab, puzzle)) }
    }

    expect versions_on(saved) == latest
    for tab in 0..2 {
      expect versions_on(backlogs[tab].laid_over(saved))
        == List.filled_by(3, puzzle => unsaved.get((tab, puzzle)) else latest[puzzle])
      expect backlogs[tab].is_empty() == not unsaved.any((key, _) => key.0 == tab)
    }
  }
}

test "another tab's save is no clash if it changes nothing, or makes the same change" {
  var backlog = Backlog()
  backlog.add(game_of(0, 2), Shelf { games: [game_of(0, 1)] })
  saved = Shelf { games: [SavedGame { ..game_of(0, each(1, 2)), percent_full: 4 }] }
  backlog.add(game_of(0, 3), saved)
  expect versions_on(backlog.merged_with(saved)) == [3, 0, 0]
}

test "a game that another tab pushed off the shelf is saved again" {
  var backlog = Backlog()
  backlog.add(game_of(0, 2), Shelf { games: [game_of(0, 1)] })
  expect versions_on(backlog.merged_with(Shelf { games: [game_of(1, 5)] })) == [2, 5, 0]
}
