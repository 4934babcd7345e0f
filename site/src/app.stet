import browser
import ./paint/camera
import ./paint/figure { Figure }
import ./paint/musicians
import ./paint/olga
import ./paint/pen { Pen }
import ./paint/stands
import ./paint/tent
import ./rules/acts
import ./rules/routine

fn paint(canvas: HTMLCanvasElement) {
  pen = Pen.on(canvas, camera.whole_stage) else return
  tent.paint_backdrop(pen)
  stands.paint(pen, :rehearsal)
  pole = routine.pole_at_rest(acts.opening_plan)
  olga.paint(pen, pole, 0.0)
  for seat, musician in acts.opening_plan.seating.musicians {
    musicians.paint(pen, Figure.riding(musician, pole, seat))
  }

  tent.paint_curtains(pen)
}

view Page() {
  <main>
    <h1>"The Strongwoman's Band"</h1>
    <canvas id="stage" role="img" aria-label="The ring" on.mount={paint(element)}></canvas>
  </main>
}
