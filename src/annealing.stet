// Improves an order by simulated annealing. It tries random rearrangements, and keeps each one that
// adds no swaps. It keeps a few that do, less and less often, to get out of dead ends.

import random
import ./scoring { Score, Scorer, are_in_range }
import ./workshop { Workshop }

// These did best on lists of 10 to 1,000 jobs. A move that adds one swap is kept about one time in
// 17 at first, and almost never by the end.
const first_temperature = 0.35
const last_temperature = 0.08

// Choosing and making a move takes about as long as this many units of work.
const move_overhead = 5

// A rearrangement of the turns in `from..to`.
data Move { from: Size, to: Size, kind: Kind }
type Kind = reverse_all | swap_ends | rotate(Size)

// The trial's order and scores are the same as the current ones, except while a move is tried.
type Walk { current: Scored, trial: Scored, scorer: Scorer }
data Scored { order: List<Size>, scores: List<Score> }

// Returns the best order that it meets. It stops early if that has only `target` swaps.
pub fn improve(
  shop: Workshop,
  first_order: [Size],
  target: Int,
  effort: Size,
  seed: Int,
) -> List<Size> {
  proved require shop.can_order(first_order)
  claim is_permutation(result, first_order)
  claim never panics

  if first_order.size < 2 { return copy first_order }

  var walk = Walk.new(shop, first_order), rng = random.new(seed)
  var best = copy first_order, fewest = walk.swaps()
  while walk.scorer.work < effort and fewest > target {
    decreases effort - walk.scorer.work
    invariant is_permutation(walk.current.order, first_order) and is_permutation(best, first_order)

    tolerance = random_tolerance(edit rng, F64(walk.scorer.work) / F64(effort))
    walk.try_move(shop, random_move(edit rng, first_order.size), tolerance)
    if walk.swaps() < fewest { (best, fewest) = (walk.current.order, walk.swaps()) }
  }

  best
}

// Returns how many swaps a move may add, once this share of the effort is spent.
fn random_tolerance(edit rng: random.Rng, progress: F64) -> F64 {
  temperature = first_temperature + (last_temperature - first_temperature) * progress
  -temperature * (1.0 - rng.float()).ln()
}

fn random_move(edit rng: random.Rng, turns: Size) -> Move {
  proved require turns >= 2
  claim result.fits(turns)
  claim never panics

  a = rng.below(turns)
  b = (a + rng.between(1, turns - 1)) % turns
  (from, to) = (min(a, b), max(a, b) + 1)
  block = rng.between(1, min(3, to - from - 1))
  kind: Kind = match rng.below(8) {
    0..=2 => :reverse_all
    3 => :swap_ends
    4 => :rotate(block)
    5 => :rotate(to - from - block)
    else => :rotate(rng.between(1, to - from - 1))
  }

  Move { from, to, kind }
}

fn Move.apply(self, edit order: [Size]) {
  proved require @fits(order.size)
  claim never panics
  claim is_permutation(order, old order)
  claim order[..@from] == (old order)[..@from] and order[@to..] == (old order)[@to..]

  edit turns = order[@from..@to]
  match @kind {
    :reverse_all => turns.reverse()
    :swap_ends => turns.swap(0, turns.size - 1)
    :rotate(count) => turns.rotate_left(count)
  }
}

fn Walk.new(shop: Workshop, order: [Size]) -> Walk {
  proved require shop.can_order(order)
  claim result.is_for(shop) and result.current.order == order

  current = Scored { order, scores: scoring.scores_of(shop, order) }
  Walk { current, trial: current, scorer: Scorer.new(shop) }
}

fn Walk.swaps(self) -> Int { @current.scores[@current.scores.size - 1].swaps }

// Keeps the move if it adds no more swaps than the tolerance.
fn Walk.try_move(edit self, shop: Workshop, move: Move, tolerance: F64) {
  proved require @is_for(shop) and move.fits(@current.order.size)
  claim @is_for(shop) and is_permutation(@current.order, old @current.order)
  claim @scorer.work >= min(old @scorer.work + 1, Int.max_value())
  claim never panics

  @scorer.count_work(shop, move_overhead)
  move.apply(edit @trial.order)
  end = @rescore(shop, move)
  added = @trial.scores[end - 1].swaps - @current.scores[end - 1].swaps
  if F64(added) <= tolerance {
    for edit score in @trial.scores[end..] { score.swaps += added }
    @current.copy_turns(@trial, move.from, @trial.order.size)
  } else {
    @trial.copy_turns(@current, move.from, end)
  }
}

// Scores the trial from where the move begins, and returns where it stopped. It can stop once all
// the runs that still matter are past the move, and their scores are all off by the same amount,
// since every later score is then off by that amount too.
simd fn Walk.rescore(edit self, shop: Workshop, move: Move) -> Size {
  proved require @scorer.is_for(shop)
    and shop.can_order(@trial.order)
    and move.fits(@trial.order.size)
  proved require @trial.scores == @current.scores and @trial.scores.size == @trial.order.size
  proved require are_in_range(@current.scores, shop)
  claim move.to <= result <= @trial.order.size == @trial.scores.size
  claim @scorer.is_for(shop) and are_in_range(@trial.scores[..result], shop)
  claim @trial.scores[..move.from] == @current.scores[..move.from]
  claim @trial.scores[result..] == @current.scores[result..]
  claim never panics
  claim @trial.order == old @trial.order and @current == old @current
  claim @scorer.work >= old @scorer.work

  var added = 0, steady_from = move.to
  for turn in move.from..@trial.order.size {
    // The new scores stay in range whatever the order is, so shifting the rest can't overflow.
    invariant are_in_range(@trial.scores[..turn], shop)

    next = shop.needs[@trial.order[turn]]
    score = @scorer.score_next(shop, @trial.order[..turn], @trial.scores[..turn], next)
    @trial.scores[turn] = score
    if turn < move.to { continue }

    was = @current.scores[turn]
    if score.swaps - was.swaps != added { (added, steady_from) = (score.swaps - was.swaps, turn) }
    if score.run_start == was.run_start and score.run_start >= steady_from { return turn + 1 }
  }

  @trial.order.size
}

fn Scored.copy_turns(edit self, other: Scored, from: Size, to: Size) {
  @order[from..to].copy_from(other.order[from..to])
  @scores[from..to].copy_from(other.scores[from..to])
}

// The move stays within this many turns, and rearranges at least one.
spec fn Move.fits(self, turns: Int) -> Bool {
  @from < @to <= turns and if @kind is :rotate(count) { count <= @to - @from }
}

// What holds between moves.
spec fn Walk.is_for(self, shop: Workshop) -> Bool {
  @trial == @current
    and @scorer.is_for(shop)
    and shop.can_order(@current.order)
    and @current.scores.size == @current.order.size
    and are_in_range(@current.scores, shop)
}
