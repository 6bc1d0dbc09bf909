// The canvas, and what the pointer does on it.
import browser
import vectors { Vec2, vec2 }
import extra/gestures
import ./game
import ./handling
import ./look_back
import ./picture/camera { picture_height, picture_width }

var resize_count = 0

task count_resizes {
  loop {
    await Window.wait_for(["resize"])
    @resize_count += 1
  }
}

fn paint(canvas: HTMLCanvasElement) {
  pen = canvas.get_context("2d") else return
  scale = F64(canvas.client_width) * min(window.device_pixel_ratio, 2.0) / picture_width
  width = (picture_width * scale).round().to_int_clamped()
  height = (picture_height * scale).round().to_int_clamped()
  if canvas.width != width or canvas.height != height {
    canvas.width = width
    canvas.height = height
  }

  pen.reset_transform()
  pen.scale(scale, scale)
  handling.picture.draw(pen, picture_width / F64(canvas.client_width))
}

// An event measures in the screen's pixels, and the picture may be drawn at any size.
fn units_per_pixel(event: PointerEvent) -> F64 { picture_width / event.width }

fn place_of(event: PointerEvent) -> Vec2<F64> { vec2(event.x, event.y) * units_per_pixel(event) }

pub view Dome() {
  var pointers = gestures.Pointers()
  var flick = gestures.Flick()

  task repaint {
    restart on handling.picture, @resize_count

    await next_draw()
    paint(document.element("canvas#dome"))
  }

  // In a short window, the button that starts the turn or the try may be far below the cage.
  task come_into_view {
    run while game.stage is some(:turning | :trying) and not game.is_paused

    await next_draw()
    Window.scroll_into_view("dome")
  }

  // So may the one that opens a tried cage.
  task come_into_view_again {
    run while look_back.is_open
    restart on look_back.opened

    await next_draw()
    Window.scroll_into_view("dome")
  }

  fn press(event: PointerEvent) {
    if event.button != 0 { return }
    @pointers.press(event)
    @flick = gestures.Flick()
  }

  fn move(event: PointerEvent) {
    if @pointers.count() == 0 and not event.touch { handling.point_at(place_of(event)) }
    motion = @pointers.move(event) else return
    handling.point_at(none)
    @flick.add(motion, event.time_stamp)
    handling.drag(motion.dx * units_per_pixel(event), motion.dy * units_per_pixel(event))
  }

  fn lift(event: PointerEvent) {
    if @pointers.lift(event) {
      handling.tap(place_of(event))
    } else if @flick.speed(event.time_stamp) is some((across, _)) {
      handling.fling(across * 1000.0 * units_per_pixel(event))
    }
  }

  <canvas
    id="dome"
    role="img"
    aria-label={
      if handling.picture.subject is :changed_cage { "An empty plate" } else { "A cage of caramel" }
    }
    class.handled={handling.can_be_handled}
    class.pointing={handling.pointed is not none}
    on.pointerdown={press(event)}
    on.pointermove={move(event)}
    on.pointerup={lift(event)}
    on.pointerleave={handling.point_at(none)}
    on.pointercancel={@pointers.cancel(event)}
  ></canvas>
}
