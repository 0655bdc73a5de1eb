// The field, as it's seen from the air. It's a stack of canvases, so that each is painted only when
// what it shows has changed, or when the browser has restarted its graphics, which wipes it.
import browser
import viewport
import ./animation { animate }
import ./art/pen { Pen, at, density, fresh_pen }
import ./art/plan
import ./art/wheat
import ./art/works
import ./rules/grid { Square }
import ./rules/surveys { Survey }
import ./state

const middle = Square { column: 4, row: 2 }

fn square_under(event: PointerEvent) -> Square? {
  scale = F64(plan.width) / event.width
  plan.square_under(at(event.x * scale, event.y * scale))
}

fn move_selection(right: Int, down: Int) {
  state.select(state.selected.map(square => square.moved(right, down) else square) else middle)
  Window.scroll_into_view("chosen-square")
}

pub view Field() {
  var hovered: Square? = none

  task paint_wheat {
    restart on state.field, state.is_narrow

    await next_draw()
    pen = fresh_pen(document.element("canvas#wheat")) else return
    wheat.paint(pen, state.game.ground.site, state.field, state.is_narrow)
  }

  task paint_works {
    restart on state.game

    await next_draw()
    works.paint(fresh_pen(document.element("canvas#works")) else return, state.game)
  }

  task raise_dust {
    restart on state.last_dug

    await next_draw()
    canvas = document.element("canvas#dust")

    // The last cloud may not have blown away yet.
    _ = fresh_pen(canvas)
    spot = state.last_dug else return
    await animate(
      600.0,
      progress => works.paint_dust(fresh_pen(canvas) else return, spot.square, progress),
    )
  }

  task paint_cursor {
    restart on state.game,
      state.selected,
      state.previewed,
      @hovered,
      viewport.width,
      viewport.height

    await next_draw()
    canvas = document.element("canvas#cursor")
    pen = fresh_pen(canvas) else return
    if state.selected is some(center) and state.previewed is some(instrument) {
      works.paint_reach(pen, Survey { instrument, center })
    }

    works.paint_cursor(pen, state.selected, @hovered)
    works.paint_names(pen, state.game, F64(plan.width) / F64(canvas.client_width))
  }

  <div
    class="field"
    role="application"
    tabindex="0"
    aria-label="The wheat field. Choose a square with the arrow keys."
    on.keydown.left.prevent={move_selection(-1, 0)}
    on.keydown.right.prevent={move_selection(1, 0)}
    on.keydown.up.prevent={move_selection(0, -1)}
    on.keydown.down.prevent={move_selection(0, 1)}
  >
    <canvas
      id="wheat"
      width={plan.width * density}
      height={plan.height * density}
      on.mount={element.on_contextrestored(_ => paint_wheat.restart())}
    ></canvas>
    <canvas
      id="works"
      width={plan.width * density}
      height={plan.height * density}
      on.mount={element.on_contextrestored(_ => paint_works.restart())}
    ></canvas>
    // Dust is painted on every frame until it has gone, so a wipe takes nothing from it.
    <canvas id="dust" width={plan.width * density} height={plan.height * density}></canvas>
    <canvas
      id="cursor"
      width={plan.width * density}
      height={plan.height * density}
      role="presentation"
      on.mount={element.on_contextrestored(_ => paint_cursor.restart())}
      on.click={if square_under(event) is some(square) { state.select(square) }}
      on.pointermove={@hovered = square_under(event)}
      on.pointerleave={@hovered = none}
    ></canvas>
    if state.selected is some(square) { <ScrollTarget square={square}/> }
    <p class="sr-only" aria-live="polite">
      if state.selected is some(square) { "{square.label()}, {state.game.place_name(square)}" }
    </p>
  </div>
}

// An empty box over a square, since the page can't be scrolled to a part of a canvas.
view ScrollTarget(square: Square) {
  area = plan.area_of(square)
  (across, down) = (100.0 / F64(plan.width), 100.0 / F64(plan.height))

  <div
    id="chosen-square"
    style.left="{area.x * across}%"
    style.top="{area.y * down}%"
    style.width="{area.width * across}%"
    style.height="{area.height * down}%"
  ></div>
}
