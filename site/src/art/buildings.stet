// The floors and walls of the reconstruction, a square at a time. The near walls are cut away.
import ../rules/clues { Room }
import ../rules/grid { Square }
import ../rules/site { Site }
import ./brush { Brush, Color }

const thickness = 0.06
const wall_height = 0.56
const stub_height = 0.1
const plaster = 0xfaf0d8
const dado = 0xb2452c
const tile = 0xcf6a3e

// What lies past one side of a square.
pub type Edge = same_room | other_room | outside

pub data Edges { north: Edge, west: Edge, south: Edge, east: Edge }

pub fn edges_of(site: Site, square: Square) -> Edges {
  Edges {
    north: edge_toward(site, square, 0, -1),
    west: edge_toward(site, square, -1, 0),
    south: edge_toward(site, square, 0, 1),
    east: edge_toward(site, square, 1, 0),
  }
}

fn edge_toward(site: Site, square: Square, right: Int, down: Int) -> Edge {
  neighbor = square.moved(right, down) else return :outside
  plot = site.plot_at(neighbor) else return :outside
  if plot.squares.has(square) { :same_room } else { :other_room }
}

pub table floor_color(room: Room) -> Color {
  :dining or :study                      => 0xcb8560
  :shrine or :baths                      => 0xe6dcc6
  :kitchen or :granary                   => 0xbfa075
  :byre                                  => 0xcdb56e
  :forge                                 => 0x8d8071
  :garden or :well or :vineyard or :tomb => 0x9dba62
}

// A far wall stands at its full height, unless it would hide another room.
pub fn paint_far_walls(brush: Brush, edges: Edges) {
  if edges.north == :outside { paint_tall_wall(brush, 1.0, 0.0) }
  if edges.west == :outside { paint_tall_wall(brush, 0.0, 1.0) }
  if edges.north == :outside and edges.west == :outside { paint_hip(brush.lifted(wall_height)) }
  if edges.north == :other_room { brush.block(1.0, thickness, stub_height, plaster) }
  if edges.west == :other_room { brush.block(thickness, 1.0, stub_height, plaster) }
}

pub fn paint_near_walls(brush: Brush, edges: Edges) {
  if edges.east != :same_room {
    brush.moved(1.0 - thickness, 0.0).block(thickness, 1.0, stub_height, plaster)
  }

  if edges.south != :same_room {
    brush.moved(0.0, 1.0 - thickness).block(1.0, thickness, stub_height, plaster)
  }
}

// One of x and y is 1 and the other is 0, which says which way the wall runs.
fn paint_wall(brush: Brush, x: F64, y: F64) {
  brush.panel(x, y, wall_height, plaster)
  brush.panel(x, y, 0.17, dado)
  for along in [0.2, 0.64] {
    brush.moved(x * along, y * along).lifted(0.27).panel(x * 0.16, y * 0.16, 0.15, 0x5d7f8c)
  }
}

// A strip of the roof is left along its top.
fn paint_tall_wall(brush: Brush, x: F64, y: F64) {
  paint_wall(brush, x, y)
  paint_tiles(brush.lifted(wall_height), x, y, -0.2, 0.1)
}

// Closes the corner between two strips of roof.
fn paint_hip(eaves: Brush) {
  eaves.face(
    [
      eaves.origin,
      eaves.point(0.0, -0.2, 0.1),
      eaves.point(-0.2, -0.2, 0.1),
      eaves.point(-0.2, 0.0, 0.1),
    ],
    tile,
  )
}

// A slope whose eaves run to x and y. It climbs by `height` over a distance of `run` across them.
fn paint_tiles(eaves: Brush, x: F64, y: F64, run: F64, height: F64) {
  ridge = eaves.moved(y * run, x * run).lifted(height)
  corners = [eaves.origin, eaves.point(x, y, 0.0), ridge.point(x, y, 0.0), ridge.origin]
  eaves.face(corners, tile, light: if x > y { 1.0 } else { 0.86 })
  for row in 1..10 {
    along = F64(row) / 10.0
    eaves.moved(x * along, y * along).rod(y * run, x * run, height, 0x9c4526, width: 0.9)
  }
}

// The courtyard has columns wherever it meets the house.
pub fn paint_far_columns(brush: Brush, edges: Edges) {
  if edges.north != :same_room { paint_columns(brush.moved(0.0, 0.06), 1.0, 0.0) }
  if edges.west != :same_room { paint_columns(brush.moved(0.06, 0.0), 0.0, 1.0) }
}

pub fn paint_near_columns(brush: Brush, edges: Edges) {
  if edges.east != :same_room { paint_columns(brush.moved(0.94, 0.0), 0.0, 1.0) }
}

fn paint_columns(brush: Brush, x: F64, y: F64) {
  for along in [0.17, 0.5, 0.83] {
    foot = brush.moved(x * along, y * along)
    foot.drum(0.022, 0.3, 0xfffbf0)
    foot.lifted(0.3).moved(-0.035, -0.035).block(0.07, 0.07, 0.025, 0xfffbf0)
  }
}
