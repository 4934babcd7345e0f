// Puts the pieces together into whole pictures.
import browser
import math { pi }
import ./camera { Camera, stage_corner }
import ./chalk
import ./effects
import ./figure { Figure }
import ./framing
import ./musicians
import ./olga
import ./pen { Pen }
import ./stands
import ./tent
import ../rules/balance
import ../rules/band { Musician }
import ../rules/layout { Layout }
import ../rules/plan { Plan }
import ../rules/routine
import ../rules/show { Show, beat_seconds }
import ../rules/vector { Vector }
import ../rules/trip { Trip }

pub fn paint_plan(
  canvas: HTMLCanvasElement,
  layout: Layout,
  plan: Plan,
  chosen: Musician,
  last_try: [Trip],
) {
  pen = Pen.on(canvas, camera.whole_stage) else return
  pole = routine.pole_at_rest(plan)
  tent.paint_backdrop(pen, stage_corner)
  chalk.paint_turning(pen)
  chalk.paint_orbit(pen, routine.departure_of(plan, chosen))
  olga.paint(pen, pole, strain(plan, 0))
  stands.paint(pen, layout)
  chalk.paint_last_try(pen, last_try)
  for seat, musician in plan.seating.musicians {
    musicians.paint(pen, Figure.riding(musician, pole, seat))
  }

  chalk.paint(pen, layout, plan, chosen)
  tent.paint_curtains(pen, stage_corner)
  tent.paint_valance(pen, stage_corner)
}

pub fn paint_show(canvas: HTMLCanvasElement, show: Show, caption_share: F64) {
  aimed = framing.camera_for(show, caption_share: caption_share)
  pen = Pen.on(canvas, aimed) else return
  (corner, is_band_in_front) = (aimed.corner(), framing.is_band_before_curtains(show))
  (performance, time) = (show.performance, show.time)
  gone = performance.gone_at(time)
  tent.paint_backdrop(pen, corner)
  for trip in performance.trips { effects.paint_trail(pen, trip, time) }
  olga.paint(pen, performance.pole_at(time), strain(performance.plan(), gone))
  stands.paint(pen, show.layout)
  if is_band_in_front { tent.paint_curtains(pen, corner) }
  paint_band(pen, show)
  if show.stars() >= 2 and time > show.tune_start() {
    effects.paint_confetti(pen, time - show.tune_start())
  }

  if not is_band_in_front { tent.paint_curtains(pen, corner) }
  tent.paint_valance(pen, corner)
}

fn paint_band(pen: Pen, show: Show) {
  tune_time = max(0.0, show.time - show.tune_start())
  beat = (pi * tune_time / beat_seconds).sin()
  for trip in show.performance.trips {
    posed = Figure.performing(show.performance, trip, show.time)
    if show.scene == :replay(trip) { pen.glow(posed.anchor, 2.6, 0.5) }
    musicians.paint(pen, Figure { ..posed, beat })
    effects.paint_impact(pen, trip, show.time)
    if trip.is_seated() and show.scene == :bandstand {
      effects.paint_notes(pen, posed.anchor, tune_time, trip.musician.color)
    }
  }
}

pub fn paint_portrait(canvas: HTMLCanvasElement, musician: Musician) {
  close_up = Camera { focus: Vector(0.1, 0.2), zoom: camera.stage_width / 1.6 }
  pen = Pen.on(canvas, close_up) else return
  musicians.paint(pen, Figure { musician, posture: :playing, anchor: Vector(0.0, 0.0), drop: 0.0 })
}

fn strain(plan: Plan, gone: Int) -> F64 {
  F64(balance.lean(plan, gone).abs()) / F64(balance.limit(plan.spin))
}
