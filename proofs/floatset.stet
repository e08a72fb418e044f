// The lemmas behind FloatSet's claims.
part of floatset

// No two values share a rank. Each rank in a set also has a value (see `value_at`), so to count
// ranks is to count values.
proof fn ranks_differ<T: Float + Ordered>() {
  claim every x: T, y: T { (rank_of(x) == rank_of(y)) == is_same(x, y) }
}

proof fn ranks_tell_equal<T: Float + Ordered>() {
  claim every x: T, y: T {
    if rank_of(x) == rank_of(y) or (-1 <= rank_of(x) <= 0 and -1 <= rank_of(y) <= 0) {
      is_equal(x, y)
    }
  }
}

proof fn ranks_order_values<T: Float + Ordered>() {
  claim every x: T, y: T { is_up_to(x, y) == (rank_of(x) <= rank_of(y) < nan_rank<T>()) }
}

proof fn outcomes_decide<T: Float + Ordered>(
  comparison: Comparison,
  x: T,
  others: FloatSet<T>,
  answer: Bool,
) {
  spec ranks = others.members.spans
  spec has_outcome = any outcome in Outcome.all {
    passes(comparison, outcome) == answer and can_be<T>(outcome, rank_of(x), ranks)
  }

  claim can_give(comparison, x, others, answer) == has_outcome

  prove every y: T {
    if others.has(y) and holds(comparison, x, y) == answer { has_outcome }
  } by {
    ranks_compare(x, y)
  }

  prove every rank: Rank {
    if covers(ranks, rank) and passes(comparison, outcome_of<T>(rank_of(x), rank)) == answer {
      can_give(comparison, x, others, answer)
    }
  } by {
    spec y = value_at<T>(rank)
    ranks_compare(x, y)
  }
}

proof fn roots_keep_order<T: Float + Ordered>(a: T, b: T) {
  require are_alike(a, b)
  claim rank_of(a.sqrt()) <= rank_of(b.sqrt())

  if a > 0.0 { positive_roots_keep_order(a, b) }
}

proof fn positive_roots_keep_order<T: Float + Ordered>(a: T, b: T) {
  require 0.0 <= a <= b
  claim a.sqrt() <= b.sqrt()
}

proof fn widening_keeps_order<T: Float + Ordered>(a: T, b: T) {
  require are_alike(a, b)
  claim rank_of(F64(a)) <= rank_of(F64(b))

  prove F64(a) <= F64(b)
}

proof fn squares_move_one_way<T: Float + Ordered>() {
  claim moves_one_way<T, T>(x => x * x)

  prove every a: T, x: T, b: T {
    if are_alike(a, x) and are_alike(x, b) {
      is_between(rank_of(a * a), rank_of(x * x), rank_of(b * b))
    }
  } by {
    squares_keep_order(a, x)
    squares_keep_order(x, b)
  }
}

proof fn roots_move_one_way<T: Float + Ordered>() {
  claim moves_one_way<T, T>(x => x.sqrt())

  prove every a: T, x: T, b: T {
    if are_alike(a, x) and are_alike(x, b) {
      is_between(rank_of(a.sqrt()), rank_of(x.sqrt()), rank_of(b.sqrt()))
    }
  } by {
    roots_keep_order(a, x)
    roots_keep_order(x, b)  // The root of x is bounded from both sides.
  }
}

proof fn widening_moves_one_way<T: Float + Ordered>() {
  claim moves_one_way<T, F64>(x => F64(x))

  prove every x: T {
    if x.is_nan() { (F64(x)).is_nan() }
  }

  prove every a: T, x: T, b: T {
    if are_alike(a, x) and are_alike(x, b) {
      is_between(rank_of(F64(a)), rank_of(F64(x)), rank_of(F64(b)))
    }
  } by {
    widening_keeps_order(a, x)
    widening_keeps_order(x, b)
  }
}

proof fn abs_moves_one_way<T: Float + Ordered>() {
  claim moves_one_way<T, T>(x => x.abs())

  prove every a: T, x: T, b: T {
    if are_alike(a, x) and are_alike(x, b) {
      is_between(rank_of(a.abs()), rank_of(x.abs()), rank_of(b.abs()))
    }
  }
}

proof fn results_have_operands<T: Float + Ordered>(
  operation: BinaryOperation,
  a: FloatSet<T>,
  b: FloatSet<T>,
  z: T,
) {
  require is_result<T>(operation, a.members.spans, b.members.spans, rank_of(z))

  spec is_produced = any x: T, y: T {
    a.has(x) and b.has(y) and is_same(on_machine(operation, x, y), z)
  }

  claim is_produced

  prove every x: Rank, y: Rank {
    if covers(a.members.spans, x)
        and covers(b.members.spans, y)
        and result_rank<T>(operation, x, y) == rank_of(z) {
      is_produced
    }
  } by {
    ranks_differ<T>()
  }
}

proof fn sums_are_differences<T: Float + Ordered>(
  a: FloatSet<T>,
  b: FloatSet<T>,
  negations: FloatSet<T>,
) {
  require every y: T { negations.has(-y) == b.has(y) }
  claim every x: T, negation: T, z: T {
    if a.has(x) and negations.has(negation) and is_same(on_machine(:add, x, negation), z) {
      any first: T, second: T {
        a.has(first) and b.has(second) and is_same(first - second, z)
      }
    }
  } by {
    spec y = -negation
    prove rank_of(-y) == rank_of(negation)
  }
}

proof fn signs_stay_together<T: Float + Ordered>() {
  claim keeps_signs_together<T, T>(x => x.abs())
  claim keeps_signs_together<T, T>(x => x * x)
  claim keeps_signs_together<T, T>(x => x.sqrt())
  claim keeps_signs_together<T, F64>(x => F64(x))
}

proof fn partner_is_a_value<T: Float + Ordered>(
  kept: FloatSet<T>,
  x: T,
  others: FloatSet<T>,
  sums: FloatSet<T>,
) {
  require kept.promises(x),
    ends_have_partners<T>(kept.members.spans, others.members.spans, sums.members.spans)
  claim any y: T { others.has(y) and sums.has(x + y) }
  claim any y: T { others.has(y) and sums.has(y + x) }

  rank_tells_kind(x)
  prove every rank: Rank {
    if covers(others.members.spans, rank)
        and covers(sums.members.spans, result_rank<T>(:add, rank_of(x), rank)) {
      any y: T { others.has(y) and sums.has(x + y) and sums.has(y + x) }
    }
  } by {
    spec y = value_at<T>(rank)
    ranks_decide_result(:add, x, y)
  }
}

proof fn negation_keeps_promises<T: Float + Ordered>(
  set: FloatSet<T>,
  negations: FloatSet<T>,
  y: T,
) {
  require negations.promises(y), every x: T { negations.has(-x) == set.has(x) }
  claim set.promises(-y)

  rank_tells_kind(y)
  if not is_special(y) {
    spec below = value_at<T>(rank_of(-y) - 1)
    spec above = value_at<T>(rank_of(-y) + 1)
    rank_tells_kind(below)
    rank_tells_kind(above)
  }
}
