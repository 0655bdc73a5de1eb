// A game is saved as its field's number and the moves that were made. Loading plays them again by
// the rules, so a save can't hold a state that the rules don't allow.
import json { Json }
import ./excavation
import ./game { Game, Move }
import ./refusal { Refusal }
import ./site { FieldNumber, field_count }
import ./threats { Paths }

// A save from before there were threats doesn't mention them, and so has none.
pub data Diary { field: FieldNumber, moves: List<Move> = [], has_threats: Bool = false }
pub Diary is Json

fn opening(field: FieldNumber, has_threats: Bool) -> Game {
  Game(site.bury(field), paths: if has_threats { Paths { field } } else { none })
}

// A move that's refused can only come from a save that was edited, and is skipped.
pub fn Diary.replay(self) -> Game {
  // It plays every move, once and in order, and no other.
  claim opening(@field, @has_threats) returns _
  claim identical(some(result), played(opening(@field, @has_threats), @moves))
  claim identical(result.ground.site, site.bury(@field))
  claim if @has_threats { result.paths == Paths { field: @field } } else { result.paths is none }

  var game = opening(@field, @has_threats)
  spec start = game
  for at, move in @moves {
    invariant identical(some(game), played(start, @moves[..at]))

    game.play(move) catch _ { continue }
  }

  game
}

// `seen` is the diary that was on show when the player chose. A choice counts only in that game,
// since in any other it could take a different layer, season or price. Fails with the reason if the
// move is refused.
pub fn Diary.add(edit self, move: Move, seen: Diary) {
  claim @field == old @field and @has_threats == old @has_threats
  claim succeeds == (old self == seen and old @replay().refusal(move) is none)
  claim @moves == if succeeds { old @moves + [move] } else { old @moves }
  claim @continues(old self)

  if self != seen { fail Refusal.out_of_date }
  if @replay().refusal(move) is some(refusal) { fail refusal }
  @moves.push(move)
}

// Whether this is the earlier save's game, with any moves that have been made since.
pub fn Diary.continues(self, earlier: Diary) -> Bool {
  @field == earlier.field
    and @has_threats == earlier.has_threats
    and @moves.starts_with(earlier.moves)
}

// Whether beginning that field would put back this game's layers, or take down its fences.
pub fn Diary.would_undo(self, field: FieldNumber) -> Bool {
  if field != @field { return false }
  ground = @replay().ground
  not (ground.cuts.is_empty() and ground.destroyed.is_empty() and ground.protected.is_empty())
}

// Starts afresh on a field, however it was picked. Every new dig has threats.
pub fn Diary.start_at(edit self, field: FieldNumber, seen: Diary) {
  spec was = (old self).replay().ground
  spec is_untouched = was.cuts.is_empty() and was.destroyed.is_empty() and was.protected.is_empty()

  // It never throws away a dig that the player hasn't seen.
  claim succeeds == (old self == seen and (field != old @field or is_untouched))
  claim if fails { identical(self, old self) }
  claim if succeeds { @field == field and @has_threats and @moves.is_empty() }

  // A game with any move in it is never taken for the one that replaces it, even on the same field.
  claim if succeeds and not (old @moves).is_empty() { not @continues(old self) }

  // The number alone decides the villa and the threats.
  claim if succeeds and @replay() returns begun {
    identical(begun.ground.site, site.bury(field)) and begun.paths == Paths { field }
  }

  // Staying on the same field never puts back a layer, or forgets a fence, a find or a paper.
  claim if succeeds and field == old @field and @replay() returns begun {
    undoes_nothing((old self).replay(), begun)
  }

  if self != seen { fail Refusal.out_of_date }
  if @would_undo(field) { fail Refusal.no_going_back }
  proof no_papers_before_digging(@replay())
  self = Diary { field, has_threats: true }
}

// Starts afresh on one of the other fields, which `choice` picks.
pub fn Diary.start_at_random(edit self, choice: Int, seen: Diary) {
  require 0 <= choice < field_count - 1

  // It never throws away a dig that the player hasn't seen.
  claim succeeds == (old self == seen)
  claim if fails { identical(self, old self) }

  // On the same field, starting over would put the dug layers back.
  claim if succeeds { @field != old @field and @moves.is_empty() }
  claim if succeeds { @has_threats }

  @start_at((@field + choice) % field_count + 1, seen)
}

spec fn played(start: Game, moves: [Move]) -> Game? {
  last = moves.last() else return start
  after_move(try played(start, moves[..moves.size - 1]), last)
}

// `Game.play` in a form that a claim can call. To a proof, it's none if the call doesn't return.
fn after_move(game: Game, move: Move) -> Game? {
  var next = copy game
  next.play(move) catch _ { return next }
  next
}

// However a save grows, loading it never moves the villa, puts a layer back, or forgets a reading,
// a find or a paper. Nor does it take a layer from a protected square before 2006.
pub proof fn later_saves_undo_nothing(earlier: Diary, later: Diary) {
  require later.field == earlier.field and later.has_threats == earlier.has_threats
  require later.moves.starts_with(earlier.moves)
  claim if earlier.replay() returns was and later.replay() returns now { undoes_nothing(was, now) }

  later_moves_undo_nothing(opening(later.field, later.has_threats), later.moves, earlier.moves.size)
}

// Every paper rests on a find, and every find came from a dig.
proof fn no_papers_before_digging(game: Game) {
  claim if game.ground.cuts.is_empty() { game.journal.papers.is_empty() }
}

spec fn undoes_nothing(earlier: Game, later: Game) -> Bool {
  excavation.keeps_the_record(earlier.ground, later.ground)
    and excavation.spares_protected(earlier.ground, later.ground)
    and later.journal.papers.starts_with(earlier.journal.papers)
}

proof fn later_moves_undo_nothing(start: Game, moves: [Move], count: Int) {
  require 0 <= count <= moves.size
  claim if played(start, moves[..count]) is some(earlier) and played(start, moves) is some(later) {
    undoes_nothing(earlier, later)
  }

  if count < moves.size {
    later_moves_undo_nothing(start, moves[..moves.size - 1], count)
  }
}
