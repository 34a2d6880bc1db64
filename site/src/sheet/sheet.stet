// The bending sheet, which is what the grower prints and takes to the bench.
import extra/data_table { Query, column }
import ../rules/cover { Cover }
import ../rules/design { Design }
import ../rules/order { Order }
import ../rules/sections { Split }
import ../rules/shelter { Build, Shelter }
import ../words { millimeters, why_no_joints }
import ./rows { DeckRow, PieceRow, cut_rows, deck_rows, piece_rows, section_rows }
import ./strip { Strip }

// A table shows one page of rows, so that has to hold the most that the longest pipe can have.
const every_row = Query { page_size: 100 }

pub view Sheet(shelter: Shelter, design: Design) {
  live has_marks = shelter.build is not :unjoinable(_)

  <section class="sheet" aria-labelledby="sheet-title">
    <hgroup>
      <h2 id="sheet-title">"Where to bend"</h2>
      if @has_marks {
        <p>
          if shelter.build is :one_piece {
            "Make every mark from the left foot's end, while the pipe is straight."
          } else {
            "Mark each section from its end nearer the left foot, while it's straight."
          }
          " Then bend each part on the form of that radius, keeping the whole hoop flat. All lengths are in millimeters."
        </p>
      }
    </hgroup>
    if @has_marks {
      <Strip
        rows={piece_rows(shelter)}
        pipe_length={shelter.plan.pipe_length}
        split={shelter.build.order()?.split}
      />
    }
    <div class="tables">
      <div id="pieces">
        if shelter.build is :unjoinable(stock) {
          <p class="alert warning">{why_no_joints(shelter.plan, stock)}</p>
        } else {
          <Marks shelter={shelter} diameter={design.pipe_diameter}/>
        }
      </div>
      <div>
        if shelter.build.order() is some(order) { <Purchase order={order}/> }
        <div id="deck">
          <h3>"Racks and aisles, from the left foot"</h3>
          <DeckPlan rows={deck_rows(shelter)}/>
          <p class="muted">
            "Racks and aisles are placed from the middle of the left foot. Clearance is from a rack's nearer top corner to the pipe's wall. Your margin is {millimeters(design.racking.margin)}."
          </p>
        </div>
        <div id="cover">
          <h3>"Cover"</h3>
          <FilmToCut shelter={shelter} hem={design.covering.hem}/>
        </div>
      </div>
    </div>
  </section>
}

view Marks(shelter: Shelter, diameter: Int) {
  <h3>"Pipe marks"</h3>
  if shelter.build.order() is some(order) {
    <Sections shelter={shelter} split={order.split} diameter={diameter}/>
  } else {
    pieces = piece_rows(shelter)
    pipe = "{millimeters(pieces.sum(row => row.length))} of {diameter} mm pipe"
    <Pieces rows={pieces} label="Pipe marks"/>
    if pieces.size == 1 {
      <p class="total">"The hoop is a single bend, {pipe}."</p>
    } else {
      <p class="total">"The {pieces.size} pieces add up to {pipe}."</p>
    }
  }
  <p class="muted">
    "To check a bend, hold a tape straight between its marks: that's its chord. The finished feet are {millimeters(shelter.hoop.feet_apart())} apart."
  </p>
  <p class="muted">
    "Radii are to the middle of the pipe, after springback, and are best taken from a test bend. Chords and the finished feet are measured at the middle of the pipe."
  </p>
}

fn plain_columns(labels: [(Str, Str)]) -> List<data_table.Column> {
  List.filled_by(
    labels.size,
    i => column(labels[i].0, labels[i].1, sortable: false, numeric: i > 0),
  )
}

view Sections(shelter: Shelter, split: Split, diameter: Int) {
  for i, section in split.sections key i {
    <div class="section">
      <h4>"Section {i + 1}: {millimeters(section.length())} long"</h4>
      <Pieces rows={section_rows(shelter, section)} label="Marks on section {i + 1}"/>
    </div>
  }

  pipe = "{millimeters(split.sections.sum(section => section.length()))} of {diameter} mm pipe"

  if split.sections.size == 1 {
    <p class="total">"The hoop is a single section, {pipe}."</p>
  } else {
    <p class="total">"The {split.sections.size} sections add up to {pipe}."</p>
    <p class="muted">
      "Butt each section against the next, over a {split.stock.sleeve} mm sleeve that's half inside each."
    </p>
  }
}

view Pieces(rows: List<PieceRow>, label: Str) {
  live columns = plain_columns([
    ("name", "Piece"), ("from", "From"), ("to", "To"), ("length", "Length"),
    ("form", "Radius"), ("turn", "Turn"), ("chord", "Chord"),
  ])
  live table = data_table.table(rows, row => "{row.from}", @columns, every_row)

  <data_table.Table table={@table} label={label} cards={false} class="pin-first">
    view cell(row, field) {
      if field == "name" {
        <span class="piece-name form-{row.color}" class.is-bend={row.bend > 0}>{row.name}</span>
      } else {
        "{@table.cell_text(row, field)}"
      }
    }
  </data_table.Table>
}

view Purchase(order: Order) {
  live stock = order.split.stock
  live columns = [
    column("count", "Lengths", sortable: false, numeric: true),
    column("cuts", "Cut from each", sortable: false),
    column("offcut", "Offcut", sortable: false, numeric: true),
  ]
  live table = data_table.table(cut_rows(order), row => row.cuts, @columns, every_row)

  <div id="order">
    <h3>"Order"</h3>
    <p>
      "For {@stock.hoops.with_noun("hoop", "hoops")}, buy "
      <strong>{order.length_count().with_noun("length", "lengths")}</strong>
      " of {millimeters(@stock.bought_length)} and "
      if order.sleeve_count() == 0 {
        <strong>"no sleeves"</strong> "."
      } else {
        <strong>{order.sleeve_count().with_noun("sleeve", "sleeves")}</strong>
        " of {millimeters(@stock.sleeve)}."
      }
    </p>
    <data_table.Table table={@table} label="How to cut each length" cards={false}/>
    if order.saw_cut > 0 {
      <p class="muted">
        "This order allows {millimeters(order.saw_cut)} for each cut. The offcuts are what's left after the saw."
      </p>
    }
  </div>
}

view DeckPlan(rows: List<DeckRow>) {
  live columns = plain_columns([
    ("name", "Place"), ("from", "From"), ("to", "To"), ("tiers", "Tiers"), ("height", "Height"),
    ("clearance", "Clearance"),
  ])
  live table = data_table.table(rows, row => "{row.from}", @columns, every_row)

  <data_table.Table
    table={@table}
    label="Racks and aisles"
    empty="No rack fits under this hoop."
    cards={false}
    class="pin-first"
  />
}

view FilmToCut(shelter: Shelter, hem: Int) {
  if shelter.cover is some(cover) {
    <p>
      "Cut the film " <strong>{millimeters(cover.width)}</strong>
      " wide{where_to_clip(cover, shelter.build)}. That goes over the outside of the hoop, with a hem of {millimeters(hem)} at each edge."
    </p>
  } else {
    <p>"The open sides are as high as the hoop, so there's nothing to cover."</p>
  }
}

fn where_to_clip(cover: Cover, build: Build) -> Text {
  if build is :unjoinable(_) { return "" }
  order = build.order() else return ", and clip it on at the {cover.from} and {cover.to} marks"
  (left, right) = (order.split.locate(cover.from), order.split.locate(cover.to))
  ", and clip it on at {left.mark} on section {left.number} and {right.mark} on section {right.number}"
}
