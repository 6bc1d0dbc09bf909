import browser
import ./picture/camera { Camera }
import ./picture/scene
import ./rules/cook

fn show_cage(canvas: HTMLCanvasElement) {
  pen = canvas.get_context("2d") else return
  cage = cook.make_cage(:curls, 1)
  loop {
    now = await Window.next_frame()
    scene.draw(pen, cage, Camera { round: now / 2000.0, up: 0.6 })
  }
}

view Page() {
  <main class="dark">
    <canvas
      width="1000"
      height="880"
      role="img"
      aria-label="A cage of caramel"
      on.mount={await show_cage(element)}
    ></canvas>
  </main>
}
