// What the player is pointing at: a square, or the squares that a survey would reach.
import ../rules/grid { Square }
import ../rules/surveys { Survey }
import ./pen { Pen, fill_area, frame, ink }
import ./plan

pub fn paint(pen: Pen, selected: Square?, hovered: Square?) {
  if hovered is some(square) { fill_area(pen, plan.area_of(square), "#ffffff33") }
  if selected is some(square) {
    frame(pen, plan.area_of(square), ink, 6.0)
    frame(pen, plan.area_of(square), "#ffffff", 3.0)
  }
}

pub fn paint_reach(pen: Pen, survey: Survey) {
  area = plan.area_around(grid.all_squares().filter(square => survey.covers(square)))
  fill_area(pen, area, "#1f66a82b")
  frame(pen, area, "#1f66a8", 3.0)
}
