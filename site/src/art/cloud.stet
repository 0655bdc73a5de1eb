// The dust that hides a fresh pit.
import ../rules/grid { Square }
import ./pen { Pen, around, disc }
import ./plan

// It has blown away when `progress` reaches 1.
pub fn paint(pen: Pen, square: Square, progress: F64) {
  center = plan.area_of(square).center()
  for puff in 0..21 {
    drift = around(puff * 8, 21, F64(puff) * 2.0 + progress * 34.0)
    color = "rgb({196 + puff} {168 + puff} {122 + puff} / {1.0 - progress})"
    disc(pen, center.plus(drift.x, drift.y - progress * 16.0), 22.0 - progress * 12.0, color)
  }
}
