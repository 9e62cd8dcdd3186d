// The recurrence on vectors, with a parallel in each lane. Evaluation and analysis both run it.

import ./latitude { Height }
import ./model { ModelTerms, is_within, rescalings, scaled_down }
import ./recurrence { Step }
import ./scaled { band_top, scale_bits }

internal const lanes = 16

internal type Lane = Int where 0 <= it < lanes

// Each lane's two terms, laid out so that a field is a vector.
internal data LaneTerms {
  previous: [Int; lanes] = [0; lanes],
  current: [Int; lanes] = [0; lanes],
  scale: [Int; lanes] = [0; lanes],
}

internal spec fn LaneTerms.fits(self, lane: Lane) -> Bool {
  is_within(@previous[lane], band_top) and is_within(@current[lane], band_top)
}

internal spec fn LaneTerms.modeled(self, lane: Lane) -> ModelTerms {
  require @fits(lane)

  ModelTerms { previous: @previous[lane], current: @current[lane], scale: @scale[lane] }
}

// What a caller keeps in the terms' units, and so has to be rescaled with them. It's called from
// inside the rescaling loop, because a loop of its own makes evaluation slower.
internal trait Follower {
  // Takes one step of the scale counter in a lane, if its terms have.
  follow(edit self, lane: Lane, has_moved: Bool)

  // True if a lane has followed so many steps since `earlier`.
  spec has_followed(self, earlier: Self, lane: Lane, moves: Int) -> Bool
}

// For a caller that keeps nothing in the terms' units.
data NoFollower {}

NoFollower is Follower {
  inline fn follow(edit self, _lane: Lane, _has_moved: Bool) {}
  spec fn has_followed(self, _earlier: NoFollower, _lane: Lane, _moves: Int) -> Bool { true }
}

// This is Terms.advance, in every lane.
internal inline fn LaneTerms.advance(edit self, step: Step, heights: [Height; lanes]) {
  proved require every i in 0..lanes { @fits(i) and @scale[i].abs() <= 1 << 60 }

  var nothing = NoFollower {}
  @advance_with(edit nothing, step, heights)
}

internal inline fn LaneTerms.advance_with<F: Follower>(
  edit self,
  edit follower: F,
  step: Step,
  heights: [Height; lanes],
) {
  proved require every i in 0..lanes { @fits(i) and @scale[i].abs() <= 1 << 60 }

  claim every i in 0..lanes {
    @fits(i) and @modeled(i) == (old self).modeled(i).stepped(step, heights[i])
  }

  claim every i in 0..lanes {
    follower.has_followed(old follower, i, @scale[i] - (old @scale)[i])
  }

  limit = band_top >> step.shift
  var next = [0; lanes]
  for lane in 0..lanes {
    next[lane] = step.next_term(heights[lane], @previous[lane], @current[lane])
  }

  // Each pass takes 8 bits off every term that's outside the band, so three are enough.
  spec first = next
  for pass in 0..3 {
    invariant every i in 0..lanes {
      moves = min(pass, rescalings(first[i], limit))
      next[i] == scaled_down(first[i], moves)
        and @has_moved(old self, i, moves)
        and follower.has_followed(old follower, i, moves)
    }

    if are_within(next, limit) { break }
    @rescale(edit follower, edit next, limit)
  }

  for lane in 0..lanes {
    @previous[lane] = @current[lane]
    @current[lane] = next[lane] <<% step.shift
  }
}

// Takes one step of the scale counter, in each lane whose next term has left the band.
inline fn LaneTerms.rescale<F: Follower>(
  edit self,
  edit follower: F,
  edit next: [Int; lanes],
  limit: Int,
) {
  proved require is_limit(limit), every scale in @scale { scale < Int.max_value() }

  claim every i in 0..lanes {
    moves = Int(not is_within((old next)[i], limit))
    next[i] == scaled_down((old next)[i], moves)
      and @has_moved(old self, i, moves)
      and follower.has_followed(old follower, i, moves)
  }

  for lane in 0..lanes {
    has_left = u64.wrap(next[lane] +% limit) >= u64.wrap(2 *% limit)
    next[lane] = if has_left { next[lane] >> scale_bits } else { next[lane] }
    @current[lane] = if has_left { @current[lane] >> scale_bits } else { @current[lane] }
    @scale[lane] = if has_left { @scale[lane] +% 1 } else { @scale[lane] }
    follower.follow(lane, has_left)
  }
}

// True if a lane has had so many steps of its scale counter, which its term has followed.
spec fn LaneTerms.has_moved(self, earlier: LaneTerms, lane: Lane, moves: Int) -> Bool {
  @scale[lane] == earlier.scale[lane] + moves
    and @current[lane] == scaled_down(earlier.current[lane], moves)
}

// A term is in the band if adding `limit` puts it below twice that. It's a power of two, so one
// test of all the lanes' bits tells whether any has left.
inline fn are_within(terms: [Int; lanes], limit: Int) -> Bool {
  proved require is_limit(limit)

  claim result == every i in 0..lanes { is_within(terms[i], limit) }

  var bits: u64 = 0
  for lane in 0..lanes { bits |= u64.wrap(terms[lane] +% limit) }

  bits < u64.wrap(2 *% limit)
}

spec fn is_limit(limit: Int) -> Bool { 1 << 44 <= limit <= 1 << 60 and limit & (limit - 1) == 0 }
