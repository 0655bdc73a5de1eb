// The field, as it's seen from the air.
import browser
import ./art/pen { density, fresh_pen }
import ./art/plan
import ./art/wheat
import ./state

pub view Field() {
  task paint_wheat {
    restart on state.field

    await next_draw()
    pen = fresh_pen(document.element("canvas#wheat")) else return
    wheat.paint(pen, state.game.ground.site, state.field)
  }

  <div class="field">
    <canvas
      id="wheat"
      width={plan.width * density}
      height={plan.height * density}
      role="img"
      aria-label="Walls show as pale lines in a field of wheat"
    ></canvas>
  </div>
}
