// The nudge that's on the screen, from when it's asked for until it goes.
import ../setting/puzzle { Puzzle }
import ../sums/digits { Entry }
import ./nudge { Lead, Nudge, nudge_for }
import ./sheet { Sheet }

// `entries` are the digits that it was made for.
data Showing { nudge: Nudge, entries: List<Entry>, is_explained: Bool }

// Asking again may give the same nudge, so the views follow the count of `asks`.
pub type Nudging { showing: Showing?, pub readonly asks: Int }

pub fn Nudging.new() -> Nudging { Nudging { showing: none, asks: 0 } }

pub fn Nudging.nudge(self) -> Nudge? { @showing?.nudge }

pub fn Nudging.is_explaining(self) -> Bool { @showing?.is_explained else false }

// Asking again, while a nudge shows, is asking for its reasoning. The pencil work may have changed
// since, so the nudge is made afresh. Returns its tile, or none if the puzzle is solved.
pub fn Nudging.ask(edit self, sheet: Sheet, puzzle: Puzzle) -> Int? {
  earlier: Lead? = if @nudge() is some(:lead(lead)) { lead } else { none }
  nudge = try nudge_for(puzzle, sheet, earlier: earlier)
  tile = nudge.tile(puzzle.clues)
  @showing = Showing { nudge, entries: sheet.entries(puzzle), is_explained: earlier?.tile == tile }
  @asks += 1
  tile
}

// This is the only way that a nudge goes, and nothing is kept that could bring it back.
pub fn Nudging.dismiss(edit self) { @showing = none }

// Whether a digit has changed since the ask, or what it says of the pencil work is no longer so.
pub fn Nudging.is_outdated(self, sheet: Sheet, puzzle: Puzzle) -> Bool {
  @showing is some(it)
    and (it.entries != sheet.entries(puzzle) or it.nudge.is_outdated(sheet, puzzle))
}

pub fn Nudging.cited_stretches(self) -> List<Int> {
  showing = @showing else return []
  match showing.nudge {
    :lead(lead) => lead.stretches()
    :slip(:strike(at)) => [at]
    else => []
  }
}

// Until it's explained, a nudge only names the tile that it's about.
pub fn Nudging.letter_of(self, tile: Int) -> Text? {
  showing = try @showing
  match showing.nudge {
    :slip(:digit(own) | :notes(own)) | :single_note(own, _) if tile == own => "A"
    :lead(lead) if showing.is_explained or tile == lead.tile => lead.letter_of(tile)
    else => none
  }
}
