// Why moving every mean by the same amount changes no offset.
part of engine_level

pub spec fn are_moved(before: [Participant], after: [Participant], amount: Int) -> Bool {
  before.size == after.size and every at, one in before {
    after[at].mean == one.mean + amount
      and after[at].usual == one.usual
      and after[at].uneven_by == one.uneven_by
  }
}

pub proof fn level_moves_with_means(before: [Participant], after: [Participant], amount: Int) {
  require before.size > 0, are_moved(before, after, amount)
  claim find(after) == find(before) + amount

  votes_move(before, after, amount)
  median_moves(votes(before), votes(after), amount)
}

spec fn are_shifted(before: [Int], after: [Int], amount: Int) -> Bool {
  after == before.map(value => value + amount)
}

proof fn votes_move(before: [Participant], after: [Participant], amount: Int) {
  require are_moved(before, after, amount)
  claim are_shifted(votes(before), votes(after), amount)

  chosen_move(before, after, amount)
  chosen_move(
    before.filter(one => one.usual is not none),
    after.filter(one => one.usual is not none),
    amount,
  )
}

proof fn chosen_move(before: [Participant], after: [Participant], amount: Int) {
  require are_moved(before, after, amount)
  claim are_moved(
    before.filter(one => one.usual is not none),
    after.filter(one => one.usual is not none),
    amount,
  )
  claim are_moved(
    before.filter(one => one.uneven_by is none),
    after.filter(one => one.uneven_by is none),
    amount,
  )

  if before.size > 0 {
    chosen_move(before[..before.size - 1], after[..after.size - 1], amount)
  }
}

proof fn rank_moves(before: [Int], after: [Int], amount: Int, rank: Int, a: Int, b: Int) {
  require are_shifted(before, after, amount)
  claim if has_rank(a, before, rank) and has_rank(b, after, rank) { b == a + amount }
}

proof fn median_moves(before: [Int], after: [Int], amount: Int) {
  require are_shifted(before, after, amount)
  claim every a: Int, b: Int {
    if is_floor_median(a, before) and is_floor_median(b, after) { b == a + amount }
  }

  prove every rank: Int, x: Int, y: Int {
    if has_rank(x, before, rank) and has_rank(y, after, rank) { y == x + amount }
  } by {
    rank_moves(before, after, amount, rank, x, y)
  }
}
