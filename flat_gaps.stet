// Looks for gaps in a flat-map ring, going by its true course.
import math { pi, tau }
import vectors { Vec3 }
import ./course { Accuracy, allowed_sag, flat_steps }
import ./flat_edge { FlatEdge, Turn }
import ./flat_ring { FlatRing }
import ./gaps { Need, Span }
import ./globe { Share, halfway }

// An edge has more steps than turns, unless it stays within the accuracy of a pole.
const spare_turns = 16

// The view is from above `center`. A gap that stays as near to the horizon as an edge may sag is
// let off, as it is when the ring is hidden.
internal fn has_gap(ring: FlatRing, center: Vec3<F64>, depth_off_map: Int, need: Need) -> Bool {
  // The map is flipped if need be, so that the south pole is in view. A meridian then gets from
  // there to any place in view without crossing a hidden edge.
  (accuracy, flip) = (ring.accuracy, if center.z > 0.0 { -1.0 } else { 1.0 })

  // No strip may be only partly in view, as it could be where the horizon runs north and south.
  tangent = (center.y.atan2(center.x) + pi / 2.0).floor_mod(pi)
  var cuts: List<F64> = [0.0, tangent, tangent + pi, tau], spans = List<Span>()
  for edge in ring.edges {
    if is_hidden(edge, center) { continue }
    for turn in edge.turns(flat_steps(edge, accuracy) + spare_turns) {
      spans.push(Span {
        west: turn.west,
        west_latitude: flip * edge.latitude(turn.from).to_radians(),
        east: turn.east,
        east_latitude: flip * edge.latitude(turn.to).to_radians(),
        weight: flip * edge.sign() * turn.count,
      })

      for share in rim_crossings(edge, turn, accuracy, center) {
        cuts.push(turn.west + (turn.east - turn.west) * (share - turn.from) / (turn.to - turn.from))
      }
    }
  }

  gaps.has_gap(spans, cuts, depth_off_map, need, latitude_at, meridian => {
    within_rim(center, accuracy, meridian)
  })
}

// Rounding mustn't hide an edge along a pole that's on the horizon.
fn is_hidden(edge: FlatEdge, center: Vec3<F64>) -> Bool {
  max(center.dot(edge.point(0.0)), center.dot(edge.point(1.0))) + edge.sag() < -1e-12
}

fn latitude_at(span: Span, meridian: F64) -> F64 {
  share = (meridian - span.west) / (span.east - span.west)
  span.west_latitude + (span.east_latitude - span.west_latitude) * share
}

// The rim is the circle where gaps begin to count, just in front of the horizon. Returns the
// latitudes between which a meridian of the flipped map is inside it.
fn within_rim(center: Vec3<F64>, accuracy: Accuracy, meridian: F64) -> (F64, F64) {
  (at_equator, at_north) = (center.x * meridian.cos() + center.y * meridian.sin(), -center.z.abs())
  nearest = at_north.atan2(at_equator)
  reach = min(allowed_sag(accuracy) / at_north.hypot(at_equator), 1.0).acos()
  (max(nearest - reach, -pi / 2.0), nearest + reach)
}

data Piece { from: Share, to: Share }

// Returns shares of the way along an edge, so that between any two of them a turn keeps to one side
// of the rim, within a sixteenth of the accuracy. Each halving finds one more of a float's 53
// binary digits.
fn rim_crossings(edge: FlatEdge, turn: Turn, accuracy: Accuracy, center: Vec3<F64>) -> List<Share> {
  var found = List<Share>(), pieces: List<Piece> = [Piece { from: turn.from, to: turn.to }]
  for _ in 0..53 {
    for piece in replace(edit pieces, []) {
      Piece { from, to } = piece
      start = center.dot(edge.point(from)) - allowed_sag(accuracy)
      end = center.dot(edge.point(to)) - allowed_sag(accuracy)
      sag = edge.sag() * (to - from) * (to - from)
      if min(start, end) >= sag or max(start, end) <= -sag { continue }

      middle = halfway(from, to)
      if (start - end).abs() + sag <= accuracy / 16.0 {
        found.push(middle)
      } else {
        pieces += [Piece { from, to: middle }, Piece { from: middle, to }]
      }
    }
  }

  found
}
