// What each published conclusion adds to the reconstruction.
import ../rules/clues { Room }
import ../rules/conclusions { Conclusion }
import ./brush { Brush }
import ./estate
import ./house

// Which of a room's squares show a scene.
type Place = everywhere | first | second | last

// A room's scenes are listed from back to front. They keep to their own parts of a square, since
// there may be only one that can be drawn.
fn scenes_in(room: Room) -> List<(Conclusion, Place)> {
  match room {
    :dining => [(:mosaic, :everywhere), (:feasts, :first)]
    :study => [(:treasure, :first), (:painter, :last), (:owner, :first)]
    :shrine => [(:goddess, :first), (:shrine, :first), (:garlands, :first)]
    :kitchen => [(:bread, :first), (:menu, :last)]
    :baths => [(:baths, :everywhere), (:worms, :everywhere), (:cheat, :last)]
    :garden => [(:roses, :everywhere), (:fountain, :second), (:dog, :last)]
    :granary => [(:harvest, :everywhere), (:army, :last)]
    :byre => [(:oxen, :first), (:wool, :last)]
    :forge => [(:smith, :first), (:forgery, :first)]
    :well => [(:water, :first), (:child, :first)]
    :vineyard => [(:vines, :everywhere), (:wine, :last)]
    :tomb => [(:burial, :first), (:traveler, :first)]
  }
}

// The conclusions that show in one of the `count` squares of a room that can be drawn.
pub fn shown_in(room: Room, index: Int, count: Int, published: [Conclusion]) -> List<Conclusion> {
  scenes_in(room)
    .filter(((paper, place)) => published.has(paper) and includes(place, index, count))
    .map(((paper, _)) => paper)
}

fn includes(place: Place, index: Int, count: Int) -> Bool {
  match place {
    :everywhere => true
    :first => index == 0
    :second => index == min(1, count - 1)
    :last => index == count - 1
  }
}

pub fn paint(brush: Brush, paper: Conclusion) {
  match paper {
    :mosaic => house.mosaic(brush)
    :feasts => house.diners(brush)
    :treasure => house.strongbox(brush)
    :painter => house.painter(brush)
    :owner => house.owner(brush)
    :goddess => house.statue(brush)
    :shrine => house.altar(brush)
    :garlands => house.garlands(brush)
    :bread => house.oven(brush)
    :menu => house.cook(brush)
    :baths => house.bath(brush)
    :worms => house.bathers(brush)
    :cheat => house.gamblers(brush)
    :roses => house.rose_bed(brush)
    :fountain => house.fountain(brush)
    :dog => house.dog(brush)
    :harvest => estate.grain_bins(brush)
    :army => estate.quartermaster(brush)
    :oxen => estate.oxen(brush)
    :wool => estate.sheep(brush)
    :smith => estate.smith(brush)
    :forgery => estate.false_coins(brush)
    :water => estate.well(brush)
    :child => estate.child(brush)
    :vines => estate.vines(brush)
    :wine => estate.wine_vat(brush)
    :burial => estate.tomb(brush)
    :traveler => estate.lady(brush)
    // The rest are about other centuries.
    else => {}
  }
}

test "nothing is pictured unless it was published" (room: Room, published: List<Conclusion>) {
  expect shown_in(room, each(0, 1), 2, published).all(paper => published.has(paper))
}

test "each conclusion about the villa's prime is pictured, however few squares its room has left" {
  count = each(1..=6)
  shown = Room.all.flat_map(
    room => List.filled_by(count, index => shown_in(room, index, count, Conclusion.all)).flatten()
  )
  expect Conclusion.all.all(paper => shown.has(paper) or paper.chapter is :origins | :fall)
}
