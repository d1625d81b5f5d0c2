// Keeps a tall part inside its frame, and the creature under the handwriting.
//
// Where there's handwriting, the creature ducks in two steps. Its pose flattens its arches until
// the spine has the headroom that `under_handwriting` asks for. Then `fit` squashes each part
// that's still too tall.
import ./creature { Part }
import ./geometry { Place }
import ./handwriting
import ./marks
import ./pose { Build, Ceiling, Pose, capital_swelling, leftover_swell, sounding_swelling }
import ./sketch { Sketch, ink_margin }
import ./spelling { Feature }

// How far a part reaches above its root, in its stretch's units, and whether a capital's can get as
// far as the frame's edge.
data Reach { height: F64, nears_edge: Bool = false }

// It's none for a low part, which is never fitted.
table reach_of(feature: Feature) -> Reach? {
  :wing                                     => Reach { height: 78 }
  :hump                                     => Reach { height: 69 }
  :feather                                  => Reach { height: 66, nears_edge: true }
  :flag                                     => Reach { height: 64 }
  :antenna                                  => Reach { height: 61, nears_edge: true }
  :bubbles or :leaf or :antler              => Reach { height: 57, nears_edge: true }
  :plate or :quills                         => Reach { height: 50 }
  :cowlick or :fin or :pompom or :toadstool => Reach { height: 46 }
  :hair                                     => Reach { height: 39 }
  :horn or :spikes                          => Reach { height: 32 }
  else                                      => none
}

// How far above the spine the highest of the low parts, the wool, reaches.
const low_part_height = 56.0

// The spine leaves room above it for all that isn't squashed: the rings of sound, and a low part on
// the fullest bulge, which is a capital's as the growl starts.
pub fn under_handwriting(build: Build) -> Ceiling {
  fullest = capital_swelling * sounding_swelling * leftover_swell
  bulge = (low_part_height * fullest / 10).ceil() * 10  // This is rounded up to 120.
  Ceiling {
    y: handwriting.bottom(build.stretches),
    headroom: max(marks.ripples_reach(build.scale), ink_margin + bulge * build.scale),
  }
}

// A box around the top of any part that nears the edge.
const tall_corners: List<(F64, F64)> = [(-20, -20), (-20, -64), (26, -64), (26, -20)]

// At the edge, this undoes most of `capital_swelling`, but leaves the part taller than a small one.
const edge_shrinking = 0.76

// A capital's part starts from a higher back, so a small letter's stops this much further below the
// ceiling, at a scale of 1, to stay the smaller.
const small_letter_gap = 28.0

// A part's top is up to this far to either side of its root, so it's higher when the part leans.
const half_width = 20.0

// Shrinks a part toward its root, as far as the frame's edge and the pose's ceiling call for.
// `is_on_capital` says whether any of its stretch's letters is one.
pub fn fit(root: Place, part: Part, is_on_capital: Bool, posed: Pose, frame: Sketch) -> Place {
  reach = reach_of(part.feature) else return root
  is_at_edge =
    reach.nears_edge and part.is_swollen and not frame.has_room_for(root.path(tall_corners))
  share = if is_at_edge { edge_shrinking } else { 1.0 }
  ceiling = posed.ceiling else return root.scaled(share)

  // Under a ceiling it may lose more of its height, so there it keeps its width.
  lowered = root.stretched(1, share)
  top = ceiling.y + if is_on_capital { 0.0 } else { small_letter_gap * posed.build.scale }
  room = root.origin.y - half_width * root.across.y.abs() - ink_margin - top
  rise = reach.height * lowered.down.y
  if rise > room { lowered.stretched(1, room / rise) } else { lowered }
}
