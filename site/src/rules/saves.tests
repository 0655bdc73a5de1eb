// A save is only a field's number and some moves, so its meaning depends on the layout and the
// prices. These tests hold that meaning still. If one fails, the change would alter games that are
// in progress: take it back, or use a new storage key in state.stet before you update the answers.
import codec
import json
import sha256 { sha256 }
import ./clues { Clue }
import ./conclusions { Conclusion }
import ./diary { Diary }
import ./game { Game }
import ./grid { Square }
import ./outcome { Tally, tally }
import ./site { Site, bury, field_count }

// Two whole centuries. Between them they use every instrument, technique, method and conclusion.
pub const surveyed_century: Str = embed "saves/field-7.json"
const perfect_century: Str = embed "saves/field-999.json"

// The funds and the weeks that each season ended with. It fails if any move is refused.
fn closing_accounts(diary: Diary) -> List<(Int, Int)> {
  var game = Game(bury(diary.field)), accounts = List<(Int, Int)>()
  for move in diary.moves {
    if move == :end_season { accounts.push((game.funds, game.weeks_left)) }
    game.play(move)
  }

  accounts
}

fn labels(squares: [Square]) -> Text { squares.map(square => square.label()).join(" ") }

fn rooms(site: Site) -> List<Text> {
  site.plots.map(plot => "{plot.room.name} {labels(plot.squares)}")
}

fn describe(site: Site) -> List<Text> {
  deposits = site.deposits.map(deposit => "{deposit.clue.name} {deposit.spot.label()}")
  rooms(site) + deposits + ["track {labels(site.track)}"]
}

fn fingerprint(lines: [Text]) -> Text { codec.hex(sha256(lines.join("\n"))[..8]) }

test "an old save that followed the surveys still plays out as it did" {
  diary = json.decode<Diary>(surveyed_century)
  expect closing_accounts(diary) == [
    (165, 0), (175, 0), (305, 0), (215, 0), (55, 0), (555, 0), (835, 0), (585, 2), (585, 10),
    (585, 10),
  ]
  expect tally(diary.replay()) == Tally { published: 29, left: 0, lost: 11 }
}

test "an old save of a perfect century still plays out as it did" {
  diary = json.decode<Diary>(perfect_century)
  expect closing_accounts(diary) == [
    (375, 0), (627, 0), (1005, 0), (1125, 0), (1701, 0), (2631, 0), (2613, 0), (3021, 6), (2809, 2),
    (4719, 11),
  ]
  expect tally(diary.replay()) == Tally { published: 40, left: 0, lost: 0 }
}

test "field 7's rooms are where they've always been" {
  expect rooms(bury(7)) == [
    "dining D1 E1",
    "shrine F1",
    "study G1 H1",
    "kitchen D2 D3",
    "garden E2 F2 G2 E3 F3 G3",
    "baths H2 H3",
    "vineyard G5 H5 G6 H6",
    "granary A1 B1",
    "byre A3 A4",
    "forge A6",
    "well C5",
    "tomb E6",
  ]
}

test "no room or clue has moved in any field" {
  set_time_limit(120s)
  var lines = List<Text>()
  for field in 1..=field_count { lines.append(describe(bury(field))) }

  expect fingerprint(lines) == "15dc55c5d298b129"
}

test "each clue is found the way that it always was" {
  expect fingerprint(Clue.all.map(clue => "{clue.name} {clue.kind.title()}")) == "f0ceac296bef9fa3"
}

test "each conclusion needs and pays what it always did" {
  lines = Conclusion.all.map(
    paper => "{paper.name} {paper.grant} {paper.evidence.map(clue => clue.name).join(" ")}"
  )
  expect fingerprint(lines) == "a4f42414a1a67a7c"
}
