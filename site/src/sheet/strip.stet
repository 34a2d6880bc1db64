// The pipe as it lies on the bench before it's bent, with its marks.
import ../rules/sections { Split }
import ./rows { PieceRow }

const left = 20.0
const width = 960.0

// Marks that are nearer together than this, in the picture, would have their numbers overlap.
const label_width = 36.0

// The room that the sections' names take, above the pipe.
const heading_height = 22

// With a split, each mark is numbered from the start of its own section.
pub view Strip(rows: [PieceRow], pipe_length: Int, split: Split?) {
  live scale = width / F64(pipe_length)
  live marks = ([0] + rows.map(row => row.to) + (split?.joints() else [])).sorted()
  live top = if split is none { 0 } else { heading_height }
  live baselines = stagger(@marks.map(mark => F64(mark) * @scale)).map(line => 60 + 15 * line)

  <div class="strip" tabindex="0" role="group" aria-label="The straight pipe, with its marks">
    <svg viewBox="0 {-@top} 1000 {@top + 12 + (@baselines.max() else 0)}" role="presentation">
      for i, row in rows key i {
        <g class="form-{row.color}">
          <rect
            x={left + F64(row.from) * @scale}
            y="28"
            width={F64(row.length) * @scale}
            height="12"
          />
          if row.bend > 0 {
            middle = left + F64(row.from + row.to) / 2.0 * @scale
            <circle cx={middle} cy="12" r="10"/>
            <text class="bend" x={middle} y="12">"{row.bend}"</text>
          }
        </g>
      }
      if split is some(known) { <SectionNames split={known} scale={@scale}/> }
      // The lines all come first, so that none is drawn through a neighbor's number.
      for i, mark in @marks key i {
        <path d="M {left + F64(mark) * @scale} 24 V {@baselines[i] - 8}"/>
      }
      for i, mark in @marks key i {
        <text class="mark" x={left + F64(mark) * @scale} y={@baselines[i]}>
          "{split?.locate(mark).mark else mark}"
        </text>
      }
    </svg>
  </div>
}

view SectionNames(split: Split, scale: F64) {
  for i, section in split.sections key i {
    (from, to) = (left + F64(section.from) * scale, left + F64(section.to) * scale)
    <path d="M {from + 2.0} 0 v -6 H {to - 2.0} v 6"/>
    <text class="section-name" x={(from + to) / 2.0} y="-14">
      if to - from < 2.0 * label_width { "S{i + 1}" } else { "Section {i + 1}" }
    </text>
    if i > 0 {
      sleeve = F64(split.stock.sleeve) * scale
      <path class="sleeve" d="M {from - sleeve / 2.0} 34 h {sleeve}"/>
      <path class="joint" d="M {from} 18 V 50"/>
    }
  }
}

// Gives each label the first line on which it's clear of the one before.
fn stagger(places: [F64]) -> List<Int> {
  var last_on_line = List<F64>(), lines = List<Int>()
  for place in places {
    line = last_on_line.find_where(last => place - last >= label_width) else last_on_line.size
    if line == last_on_line.size { last_on_line.push(place) } else { last_on_line[line] = place }
    lines.push(line)
  }

  lines
}

expect stagger([0.0, 10.0, 20.0, 50.0, 200.0]) == [0, 1, 2, 0, 0]
