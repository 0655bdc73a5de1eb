// The cloud that rises from a layer as it's dug in this tab.
import browser
import ./animation { animate }
import ./art/cloud
import ./art/pen { density, fresh_pen }
import ./art/plan
import ./memory
import ./rules/grid { Spot }
import ./state

live last_dug = memory.of_this_game<Spot>()

pub fn raise(spot: Spot) { @last_dug.keep(spot) }

pub view Dust() {
  task paint {
    // The field is drawn afresh for looking back, which mustn't raise the last dig's dust again.
    run while not state.game.is_over
    restart on @last_dug.value

    await next_draw()
    canvas = document.element("canvas#dust")

    // The last cloud may not have blown away yet.
    _ = fresh_pen(canvas)
    spot = @last_dug.value else return
    await animate(
      600.0,
      progress => cloud.paint(fresh_pen(canvas) else return, spot.square, progress),
    )
  }

  // Dust is painted on every frame until it has gone, so a wipe takes nothing from it.
  <canvas id="dust" width={plan.width * density} height={plan.height * density}></canvas>
}
