// The designs that have been set aside to make way for another, such as one from a link.
import json { Json }
import ./design { Design }

pub data Shelf is Json { designs: List<Design> = [] }

// The starting design isn't kept, since nobody made it.
pub fn Shelf.keep(edit self, design: Design) {
  claim @designs.has(design) or design == Design {}
  claim every kept in old @designs { @designs.has(kept) }

  if design != Design {} and not @designs.has(design) { @designs.push(design) }
}

pub fn Shelf.discard(edit self, design: Design) {
  claim every kept in old @designs { @designs.has(kept) == (kept != design) }

  @designs = @designs.filter(kept => kept != design)
}
