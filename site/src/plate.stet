// The picture of the reconstructed villa, with its key.
import browser
import extra/zoomable { Zoomable }
import ./animation { animate }
import ./art/pen { density, fresh_pen }
import ./art/villa
import ./rules/grid
import ./rules/outcome { Detail }
import ./state

table meaning(detail: Detail) -> Str {
  :painted  => "in color, where a laboratory read the floor"
  :sketched => "in sepia, known from the trowel alone"
  :blank    => "blank, where the floor was shoveled"
  :buried   => "still under the wheat"
}

pub view Plate() {
  live details = grid.all_squares().map(square => outcome.detail(state.game.ground, square))

  task paint {
    restart on state.game

    await next_draw()
    canvas = document.element("canvas#villa")
    await animate(
      2400.0,
      progress => villa.paint(fresh_pen(canvas) else return, state.game, progress),
    )
  }

  <figure class="plate">
    <Zoomable label="The reconstructed villa" most={3.0}>
      <canvas
        id="villa"
        width={villa.width * density}
        height={villa.height * density}
        role="img"
        aria-label="The villa, drawn from your records"
      ></canvas>
    </Zoomable>
    <figcaption>
      <ul class="key">
        for detail in Detail.all.reversed() {
          count = @details.count(one => one == detail)
          <li class="key-{detail.name}">
            "{count.with_noun("square", "squares")} {meaning(detail)}"
          </li>
        }
      </ul>
    </figcaption>
  </figure>
}
