// A hoop that's built from sections of bought pipe, which butt over inner sleeves.
import ./plan { Piece, Plan }

pub const shortest_section = 500

pub const shortest_bought = 2000
pub const longest_bought = 15_000
pub const most_hoops = 100

pub type BoughtLength = Int where shortest_bought <= it <= longest_bought
pub type Sleeve = Int where 50 <= it <= 500
pub type HoopCount = Int where 1 <= it <= most_hoops

// What the farm can buy, and how many hoops it's for.
pub data Stock { bought_length: BoughtLength, sleeve: Sleeve, hoops: HoopCount }

// The straight pipe that a joint needs on each side.
pub fn Stock.half_sleeve(self) -> Int { (@sleeve + 1) / 2 }

// Its ends are measured along the whole hoop.
pub data Section { from: Int, to: Int }

pub fn Section.length(self) -> Int { @to - @from }

pub type Split {
  pub readonly plan: Plan,
  pub readonly stock: Stock,
  pub readonly sections: List<Section>,
}
  // The sections add up to the pipe, and each can be cut from a bought length.
  claim @sections.sum(section => section.to - section.from) == @plan.pipe_length
  claim every section in @sections { 500 <= section.to - section.from <= @stock.bought_length }
  // They go from foot to foot, and each starts where the last one ends.
  claim @sections.size > 0 and @sections[0].from == 0
  claim @sections[@sections.size - 1].to == @plan.pipe_length
  claim every i in 1..@sections.size { @sections[i].from == @sections[i - 1].to }
  claim every section in @sections { 0 <= section.from and section.to <= @plan.pipe_length }
  // No sleeve reaches into a bend.
  claim every i in 1..@sections.size { is_clear_of_bends(@sections[i].from, @plan, @stock) }

spec fn is_clear_of_bends(joint: Int, plan: Plan, stock: Stock) -> Bool {
  every piece in plan.pieces {
    piece.form is none
      or 2 * (piece.from - joint) >= stock.sleeve
      or 2 * (joint - piece.to) >= stock.sleeve
  }
}

// Returns none if a section is too short or too long, or if a joint is too near a bend.
pub fn split_at(plan: Plan, stock: Stock, joints: [Int]) -> Split? {
  claim if result is some(split) { split.plan == plan and split.stock == stock }

  var sections = List<Section>(), from = 0
  for to in joints + [plan.pipe_length] {
    if not (shortest_section <= to - from <= stock.bought_length) { return none }
    if from > 0 and plan.pieces.any(piece => is_in_the_way(piece, from, stock)) { return none }
    sections.push(Section { from, to })
    from = to
  }

  Split { plan, stock, sections }
}

fn is_in_the_way(piece: Piece, joint: Int, stock: Stock) -> Bool {
  piece.form is not none
    and piece.from - stock.half_sleeve() < joint < piece.to + stock.half_sleeve()
}

pub fn Split.joints(self) -> List<Int> { @sections[1..].map(section => section.from) }

// A place on one section, from its end nearer the left foot. The sections are numbered from 1.
pub data SectionMark { number: Int, mark: Int }

// A place that's at a joint belongs to the earlier section.
pub fn Split.locate(self, along: Int) -> SectionMark {
  require 0 <= along <= @plan.pipe_length
  claim 1 <= result.number <= @sections.size
  claim @sections[result.number - 1].from + result.mark == along
  claim along <= @sections[result.number - 1].to and (result.mark > 0 or along == 0)

  i = @sections.find_where(section => along <= section.to) else panic("the last ends with the pipe")
  SectionMark { number: i + 1, mark: along - @sections[i].from }
}
