// A game is saved as its field's number and the moves that were made. Loading plays them again by
// the rules, so a save can't hold a state that the rules don't allow.
import json { Json }
import ./game { Game, Move }
import ./site { FieldNumber }

pub data Diary { field: FieldNumber, moves: List<Move> = [] }
pub Diary is Json

// A move that's refused can only come from a save that was edited, and is skipped.
pub fn Diary.replay(self) -> Game {
  var game = Game(site.bury(@field))
  for move in @moves {
    game.play(move) catch _ { continue }
  }

  game
}

// Fails with the reason if the move is refused.
pub fn Diary.add(edit self, move: Move) {
  claim @field == old @field
  claim @moves == if succeeds { old @moves + [move] } else { old @moves }

  if @replay().refusal(move) is some(refusal) { fail refusal }
  @moves.push(move)
}
