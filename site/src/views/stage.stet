import browser
import ../paint/scenes
import ../state/planner

pub view Stage() {
  task repaint {
    restart on planner.act, planner.current

    await next_draw()
    loop {
      paint()
      await Window.wait_for(["resize"])
    }
  }

  <div class="stage">
    <canvas
      id="stage"
      role="img"
      aria-label="Olga holds the band up on her pole, above six cushions"
    ></canvas>
  </div>
}

fn paint() {
  canvas = document.element("canvas#stage")
  scenes.paint_plan(canvas, planner.act, planner.current)
}
