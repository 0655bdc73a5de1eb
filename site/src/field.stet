// The field, as it's seen from the air. It's a stack of canvases, so that each is painted only when
// what it shows has changed, or when the browser has restarted its graphics, which wipes it.
import browser
import viewport
import ./art/cursor
import ./art/lettering
import ./art/pen { at, density, fresh_pen }
import ./art/plan
import ./art/wheat
import ./art/works
import ./dust { Dust }
import ./layout
import ./rules/grid { Square }
import ./rules/surveys { Survey }
import ./selection
import ./state

const middle = Square { column: 4, row: 2 }

fn square_under(event: PointerEvent) -> Square? {
  scale = F64(plan.width) / event.width
  plan.square_under(at(event.x * scale, event.y * scale))
}

fn move_selection(right: Int, down: Int) {
  next = selection.square.map(square => square.moved(right, down) else square)
  selection.choose(next else middle)
  Window.scroll_into_view("chosen-square")
}

pub view Field() {
  var hovered: Square? = none

  task paint_wheat {
    restart on state.field, layout.is_narrow

    await next_draw()
    pen = fresh_pen(document.element("canvas#wheat")) else return
    wheat.paint(pen, state.game.ground.site, state.field, layout.is_narrow)
  }

  task paint_works {
    restart on state.game

    await next_draw()
    works.paint(fresh_pen(document.element("canvas#works")) else return, state.game)
  }

  // The top canvas has the cursor, and the lettering over that.
  task paint_overlay {
    restart on state.game,
      selection.square,
      selection.previewed,
      @hovered,
      viewport.width,
      viewport.height

    await next_draw()
    canvas = document.element("canvas#overlay")
    pen = fresh_pen(canvas) else return
    if selection.square is some(center) and selection.previewed is some(instrument) {
      cursor.paint_reach(pen, Survey { instrument, center })
    }

    cursor.paint(pen, selection.square, @hovered)
    lettering.paint(pen, state.game, F64(plan.width) / F64(canvas.client_width))
  }

  <div
    class="field"
    role="application"
    tabindex="0"
    aria-label="The wheat field. Choose a square with the arrow keys."
    on.keydown.left.prevent={move_selection(-1, 0)}
    on.keydown.right.prevent={move_selection(1, 0)}
    on.keydown.up.prevent={move_selection(0, -1)}
    on.keydown.down.prevent={move_selection(0, 1)}
  >
    <canvas
      id="wheat"
      width={plan.width * density}
      height={plan.height * density}
      on.mount={element.on_contextrestored(_ => paint_wheat.restart())}
    ></canvas>
    <canvas
      id="works"
      width={plan.width * density}
      height={plan.height * density}
      on.mount={element.on_contextrestored(_ => paint_works.restart())}
    ></canvas>
    <Dust/>
    <canvas
      id="overlay"
      width={plan.width * density}
      height={plan.height * density}
      role="presentation"
      on.mount={element.on_contextrestored(_ => paint_overlay.restart())}
      on.click={if square_under(event) is some(square) { selection.choose(square) }}
      on.pointermove={@hovered = square_under(event)}
      on.pointerleave={@hovered = none}
    ></canvas>
    if selection.square is some(square) { <ScrollTarget square={square}/> }
    <p class="sr-only" aria-live="polite">
      if selection.square is some(square) { "{square.label()}, {state.game.place_name(square)}" }
    </p>
  </div>
}

// An empty box over a square, since the page can't be scrolled to a part of a canvas.
view ScrollTarget(square: Square) {
  area = plan.area_of(square)
  (across, down) = (100.0 / F64(plan.width), 100.0 / F64(plan.height))

  <div
    id="chosen-square"
    style.left="{area.x * across}%"
    style.top="{area.y * down}%"
    style.width="{area.width * across}%"
    style.height="{area.height * down}%"
  ></div>
}
