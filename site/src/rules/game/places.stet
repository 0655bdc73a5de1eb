// What a square is called, going by how much of the field has been explored.
part of game

// A room is recognized once any square of it has been surveyed or opened. A strike does neither.
pub fn Game.recognizes(self, plot: Plot) -> Bool {
  plot.squares.any(square => @has_explored(square))
}

fn Game.has_explored(self, square: Square) -> Bool {
  @ground.is_opened(square) or @surveys.any(survey => survey.covers(square))
}

pub fn Game.place_name(self, square: Square) -> Str {
  if @ground.site.plot_at(square) is some(plot) and @recognizes(plot) { return plot.room.title }
  if @has_explored(square) { "Open field" } else { "Unexplored" }
}
