import ./clues { Clue }
import ./grid { Spot, Square }
import ./helpers { grants_of }

fn finds_of(clues: [Clue]) -> List<Find> {
  square = Square { column: 0, row: 0 }
  clues.map(clue => Find { clue, spot: Spot { square, layer: clue.layer }, year: 1926 })
}

test "a paper needs all of its evidence, and one piece found twice won't do" {
  var journal = Journal()
  expect journal.publish(:wine, []) fails Refusal.unsupported
  expect journal.publish(:wine, finds_of([:pips, :pips])) fails Refusal.unsupported
  journal.publish(:wine, finds_of([:pips, :oven, :press]))
  expect grants_of(journal) == 320
}

test "a find can support two conclusions, but each is paid once" {
  var journal = Journal()
  finds = finds_of([:oven, :figs, :dates])
  journal.publish(:bread, finds)
  journal.publish(:menu, finds)
  expect journal.publish(:bread, finds) fails Refusal.already_published
  expect grants_of(journal) == 40 + 300
}
