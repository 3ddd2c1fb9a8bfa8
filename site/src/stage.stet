// The canvas, which picture it shows in each phase of the game, and the warning under it that a
// game isn't saved.
import browser
import ./demo
import ./keeping
import ./session
import ./art/close_up
import ./art/game_graph
import ./art/growth_graph
import ./art/ink { Frame, Pen, faded }
import ./art/kitchen
import ./rules/timing { Cue }

var is_logarithmic = false

live description = match session.phase {
  :watching | :stopped | :guessing => "A cook pulling noodles"
  :counting(_) => "The bundle's cut end, counted in tens, hundreds and thousands"
  :reviewing => "A graph of the count after each move, against your gut"
  :finished => "A graph of each bowl's count, against your guess"
}

// In a short window, reaching the slider or a button scrolls the picture out of sight.
task show_each_picture {
  run while session.has_begun and session.phase is not :stopped | :guessing
  restart on session.phase, keeping.is_unsaved

  Window.scroll_into_view("stage")
}

pub view Stage() {
  <div id="stage">
    <div class="picture">
      <canvas role="img" aria-label={@description} on.mount={await animate(element)}></canvas>
      if session.phase == :reviewing {
        <label>
          <input type="checkbox" role="switch" checked={edit @is_logarithmic}/>"Log scale"
        </label>
      }
    </div>
    // This is part of the stage, so that it's in sight along with the picture or with the panel.
    <div role="status">
      if keeping.is_unsaved {
        <p class="unsaved">"This game isn't saved. A reload would lose it."</p>
      }
    </div>
  </div>
}

fn animate(canvas: HTMLCanvasElement) {
  pen = canvas.get_context("2d") else return
  loop {
    time = await Window.next_frame()
    frame = Frame { width: F64(canvas.client_width), height: F64(canvas.client_height) }
    if frame.width == 0.0 or frame.height == 0.0 { continue }
    prepare(pen, frame)
    ink.picture(() => draw(pen, frame, time))
  }
}

fn draw(pen: Pen, frame: Frame, time: F64) {
  is_calm = Window.matches_media("(prefers-reduced-motion: reduce)")
  seconds = if is_calm { 0.0 } else { time / 1000.0 }
  game = session.current
  still: Cue = :pause(game.next_question())
  match game.phase {
    _ if not session.has_begun => kitchen.draw(pen, frame, demo.showcase, session.demo_cue, seconds)
    :watching => kitchen.draw(pen, frame, game.routine, game.routine_cue(), seconds)
    :stopped | :guessing => kitchen.draw(pen, frame, game.routine, still, seconds)
    :counting(guess) => {
      // The stall rushes up and dissolves into the bundle's cut end.
      dive = if is_calm { 1.0 } else { F64(game.elapsed) / 800.0 }
      if dive < 1.0 {
        kitchen.draw(pen, frame, game.routine, still, seconds, zoom: 9.0.pow(dive * dive))
      }

      faded(pen, 2.5 * dive - 1.5, () => {
        close_up.draw(pen, frame, game.routine.count(), guess, game.elapsed, is_calm)
      })
    }
    :reviewing => {
      progress = if is_calm { 1.0 } else { F64(game.elapsed) / 1500.0 }
      growth_graph.draw(pen, frame, game.served[game.round], @is_logarithmic, progress)
    }
    :finished => game_graph.draw(pen, frame, game.served, seconds)
  }
}

// Matches the canvas to the screen's own pixels, and leaves the pen working in CSS pixels.
fn prepare(pen: Pen, frame: Frame) {
  sharpness = min(window.device_pixel_ratio, 2.0)
  width = (frame.width * sharpness).to_int_clamped()
  height = (frame.height * sharpness).to_int_clamped()
  canvas = pen.canvas
  if canvas.width != width { canvas.width = width }
  if canvas.height != height { canvas.height = height }
  pen.set_transform(sharpness, 0, 0, sharpness, 0, 0)
  pen.line_cap = :round
  pen.line_join = :round
}
