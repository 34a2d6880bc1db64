// Shows the straight pipe becoming the hoop, a bend at a time, in the order of the bending sheet.
import icons { Icon }
import ./rules/plan { Piece }
import ./rules/shelter { Build }
import ./workshop

const milliseconds_a_bend = 1100.0

// The pipe has been bent as far as `mark`.
pub data Progress { mark: Int, caption: Text }

pub var progress: Progress? = none

pub fn stop() {
  play.stop()
  @progress = none
}

// What's playing would be out of date.
task stop_on_change {
  restart on workshop.design

  stop()
}

action play() {
  restart if running

  workshop.keep_draft()
  shelter = copy (workshop.shelter else return)
  @progress = Progress { mark: 0, caption: "Mark the pipe while it's straight." }
  await sleep(1200ms)
  for i, piece in shelter.plan.pieces.filter(it => it.form is not none) {
    await bend(
      piece,
      "Bend {i + 1}: {marks_of(piece, shelter.build)}on the {piece.form else 0} mm form",
    )
    await sleep(400ms)
  }

  @progress = none
}

// The marks that the sheet gives, if it gives any.
fn marks_of(piece: Piece, build: Build) -> Text {
  if build is :unjoinable(_) { return "" }
  order = build.order() else return "from {piece.from} to {piece.to}, "
  end = order.split.locate(piece.to)
  "from {end.mark - piece.length()} to {end.mark} on section {end.number}, "
}

fn bend(piece: Piece, caption: Str) {
  started = await Window.next_frame()
  var done = 0.0
  while done < 1.0 {
    done = min(1.0, (await Window.next_frame() - started) / milliseconds_a_bend)
    eased = done * done * (3.0 - 2.0 * done)
    @progress = Progress {
      mark: piece.from + (F64(piece.length()) * eased).to_int_clamped(),
      caption,
    }
  }
}

pub view ReplayButton() {
  <button
    class="ghost"
    disabled={workshop.shelter is none}
    on.click={if @progress is none { play() } else { stop() }}
  >
    if @progress is none {
      <Icon name={icons.play}/> "Watch it bend"
    } else {
      <Icon name={icons.square}/> "Stop"
    }
  </button>
}
