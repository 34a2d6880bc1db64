// The width of film to cut. It lies on the outside of the pipe, which is longer than the middle.
import json { Json }
import ./hoop { Hoop }
import ./layout { Diameter }

pub type Opening = Int where 0 <= it <= 3000
pub type Hem = Int where 0 <= it <= 1000

// A rain shelter's sides are left open up to `opening`. Each edge has a hem for its clips.
pub data Covering is Json { opening: Opening = 600, hem: Hem = 150 }

// `from` and `to` are the marks on the pipe where the film's edges are clipped on.
pub data Cover { from: Int, to: Int, width: Int }

// Returns none if the open sides are as high as the hoop.
pub fn cover_for(hoop: Hoop, diameter: Diameter, covering: Covering) -> Cover? {
  (rises, falls) = try hoop.part_above(F64(covering.opening))
  (from, to) = (rises.round(), falls.round())
  turn = hoop.pose_at(from).heading - hoop.pose_at(to).heading
  outside = to - from + turn * F64(diameter) / 2.0
  Cover {
    from: from.to_int_clamped(),
    to: to.to_int_clamped(),
    width: outside.ceil().to_int_clamped() + 2 * covering.hem,
  }
}
