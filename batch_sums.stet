// The sums that a batch of rings shares, and the waves that they give on each ring.

import parallel as threads
import ./coefficients { Coefficients, are_used_orders, order_after_last }
import ./complex { Complex }
import ./fourier { fold_in, folded_waves, zeros_change_nothing }
import ./latitude { Parallel }
import ./model
import ./order_sums { ByParity }
import ./refusal { Degree }
import ./rings { Ring, within_one_turn }

// Each used order's sum on each of a batch's parallels.
internal type BatchSums {
  orders: [Degree],
  // The sum of orders[i] on a parallel is at by_order[i][slot].
  internal readonly by_order: List<List<ByParity>>,
  // Only claims can read this. They compare the sums with those of the model.
  internal readonly pattern: ProofOnly<Coefficients>,
}

// A ring, and where its parallel is among those of its batch.
internal data Placed { ring: Ring where it.points > 0, slot: Size }

internal fn BatchSums.new(
  pattern: Coefficients,
  orders: [Degree],
  parallels: [Parallel],
) -> BatchSums {
  proved require are_used_orders(orders, pattern.by_order)

  claim result.by_order.sum(row => row.size) == orders.size * parallels.size

  by_order = threads.map(orders, order => {
    order_sums.sum_order(order, pattern.by_order[order], parallels)
  })

  proof sums_are_counted(by_order, parallels.size)
  BatchSums { orders, by_order, pattern: proof_only(pattern) }
}

proof fn sums_are_counted(sums: [List<ByParity>], parallels: Size) {
  require every row in sums { row.size == parallels }

  claim sums.sum(row => row.size) == sums.size * parallels

  if sums.size > 0 { sums_are_counted(sums[..sums.size - 1], parallels) }
}

// True if the ring's slot holds each used order's sum on the ring's own parallel.
internal spec fn BatchSums.are_right_for(self, placed: Placed) -> Bool {
  are_used_orders(@orders, @pattern.by_order)
    and @by_order.size == @orders.size
    and every i, order in @orders {
      placed.slot < @by_order[i].size
        and identical(
          @by_order[i][placed.slot],
          model.order_sum(order, @pattern.by_order[order], placed.ring.latitude.parallel),
        )
    }
}

// Returns the waves at the ring's first point, times `ring_lift`, and folded to fit its points.
internal fn BatchSums.folded_waves_at(self, placed: Placed) -> List<Complex> {
  spec waves = model.waves(@pattern, placed.ring)

  proved require @are_right_for(placed)

  claim identical(result, folded_waves(waves.size, waves, placed.ring.points))

  ring = placed.ring
  longitude = within_one_turn(ring.first_longitude_radians)
  var folded = List.filled(ring.points, Complex {})
  for i, order in @orders {
    invariant identical(folded, folded_waves(order_after_last(@orders[..i]), waves, ring.points))

    ByParity { even, odd } = @by_order[i][placed.slot]
    sum = if ring.latitude.is_south { even - odd } else { even + odd }

    // A positive order stands for the negative one too.
    wave = if order == 0 {
      sum
    } else if longitude == 0.0 {
      sum * 2.0
    } else {
      sum * 2.0 * Complex.at_angle(F64(order) * longitude)
    }

    prove identical(wave, waves[order])
    proof zeros_change_nothing(order_after_last(@orders[..i]), order, waves, ring.points)
    fold_in(edit folded, order, wave)
  }

  proof zeros_change_nothing(order_after_last(@orders), waves.size, waves, ring.points)
  folded
}
