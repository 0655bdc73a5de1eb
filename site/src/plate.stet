// The picture of the reconstructed villa, with its key.
import browser
import icons { Icon }
import extra/zoomable { Zoomable }
import ./animation { animate }
import ./art/pen { density, fresh_pen }
import ./art/villa
import ./new_field
import ./rules/grid
import ./rules/outcome { Detail }
import ./state

table meaning(detail: Detail, has_threats: Bool) -> Str {
  :painted  | _     => "in color, read by a laboratory"
  :sketched | _     => "in sepia, known from the trowel alone"
  :blank    | false => "blank, where the floor was shoveled"
  :blank    | true  => "blank, where the floor was shoveled, or destroyed with none of its room's floor troweled"
  :buried   | false => "still under the wheat"
  :buried   | true  => "in wheat, where no floor was dug"
}

fn paint_villa(canvas: HTMLCanvasElement, progress: F64) {
  villa.paint(fresh_pen(canvas) else return, state.game, progress)
}

action save_picture() {
  skip if running

  canvas = document.element("canvas#villa")

  // The buildings may still be rising.
  paint_villa(canvas, 1.0)
  snapshot = OffscreenCanvas(canvas.width, canvas.height)
  pen = snapshot.get_context("2d") else return
  pen.draw_image(canvas, 0, 0)
  name = "villa-{state.field}.png"
  png = await snapshot.convert_to_blob()
  Files.download(File([png], name, type: "image/png"))
}

pub view Plate() {
  live details = grid.all_squares().map(square => outcome.detail(state.game.ground, square))

  task paint {
    restart on state.game

    await next_draw()
    canvas = document.element("canvas#villa")
    await animate(2400.0, progress => paint_villa(canvas, progress))
  }

  <figure class="plate">
    <Zoomable label="The reconstructed villa" most={3.0}>
      <canvas
        id="villa"
        width={villa.width * density}
        height={villa.height * density}
        role="img"
        aria-label="The villa, drawn from your records"
        // The browser wipes a canvas when it restarts its graphics.
        on.mount={element.on_contextrestored(_ => paint_villa(element, 1.0))}
      ></canvas>
    </Zoomable>
    <figcaption>
      <ul class="key">
        for detail in Detail.all.reversed() {
          count = @details.count(one => one == detail)
          <li class="key-{detail.name}">
            "{count.with_noun("square", "squares")} {meaning(detail, state.shown.has_threats)}"
          </li>
        }
      </ul>
      <button on.click={save_picture()}><Icon name={icons.download}/>"Save picture"</button>
      <button class="primary" on.click={new_field.start_over()}>"Dig another"</button>
    </figcaption>
  </figure>
}
