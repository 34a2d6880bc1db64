// The pipe as it lies on the bench before it's bent, with its marks.
import ./rows { PieceRow }

const left = 20.0
const width = 960.0

// Marks that are nearer together than this, in the picture, would have their numbers overlap.
const label_width = 36.0

pub view Strip(rows: [PieceRow], pipe_length: Int) {
  live scale = width / F64(pipe_length)
  live marks = [0] + rows.map(row => row.to)
  live baselines = stagger(@marks.map(mark => F64(mark) * @scale)).map(line => 60 + 15 * line)

  <div class="strip" tabindex="0" role="group" aria-label="The straight pipe, with its marks">
    <svg viewBox="0 0 1000 {12 + (@baselines.max() else 0)}" role="presentation">
      for i, row in rows key i {
        <g class="form-{row.color}">
          <rect
            x={left + F64(row.from) * @scale}
            y="28"
            width={F64(row.length) * @scale}
            height="12"
          />
          if row.bend > 0 {
            middle = left + F64(row.from + row.to) / 2.0 * @scale
            <circle cx={middle} cy="12" r="10"/>
            <text class="bend" x={middle} y="12">"{row.bend}"</text>
          }
        </g>
      }
      // The lines all come first, so that none is drawn through a neighbor's number.
      for i, mark in @marks key i {
        <path d="M {left + F64(mark) * @scale} 24 V {@baselines[i] - 8}"/>
      }
      for i, mark in @marks key i {
        <text class="mark" x={left + F64(mark) * @scale} y={@baselines[i]}>"{mark}"</text>
      }
    </svg>
  </div>
}

// Gives each label the first line on which it's clear of the one before.
fn stagger(places: [F64]) -> List<Int> {
  var last_on_line = List<F64>(), lines = List<Int>()
  for place in places {
    line = last_on_line.find_where(last => place - last >= label_width) else last_on_line.size
    if line == last_on_line.size { last_on_line.push(place) } else { last_on_line[line] = place }
    lines.push(line)
  }

  lines
}

expect stagger([0.0, 10.0, 20.0, 50.0, 200.0]) == [0, 1, 2, 0, 0]
