// What holds of any flood that follows the rule in `Flood.is_of`.
part of flood

// Follows the spills from the basin that has `turn`, and returns the highest level on the way. It's
// none if `steps` of them don't lead outside.
spec fn Flood.way_outside(self, land: Grid, turn: Int, steps: Int) -> Int? {
  decreases steps

  if steps <= 0 or not (0 <= turn < @spills.size) { return none }
  pass = @spills[turn].crossing
  next = target_of(land, pass)
  if next == outside { return level_of(land, pass) }
  max(level_of(land, pass), try @way_outside(land, @turn_at(next), steps - 1))
}

// Following the spills from any basin leads outside, and it fills to the highest level on the way.
pub proof fn leads_outside(land: Grid, flood: Flood, turn: Int, steps: Int) {
  require flood.is_of(land), 0 <= turn < flood.spills.size, turn < steps
  decreases turn
  claim flood.way_outside(land, turn, steps) is some(level) and level == flood.spills[turn].fills_to

  next = target_of(land, flood.spills[turn].crossing)
  if next != outside { leads_outside(land, flood, flood.turn_at(next), steps - 1) }
}

// A walk from cell to neighboring cell, whose last step leads outside. It needn't follow any drain.
spec fn is_way_out(land: Grid, path: [Crossing]) -> Bool {
  path.size > 0 and every i, step in path {
    step.is_on(land)
      and target_of(land, step) == if i + 1 < path.size { path[i + 1].at } else { outside }
  }
}

// Water at a sink has no way out that stays below the level that its basin fills to.
pub proof fn has_no_lower_way_out(land: Grid, flood: Flood, basin: Size, path: [Crossing]) {
  require flood.is_of(land), basin < flood.turns.size
  require is_way_out(land, path), path[0].at == flood.basins.sinks[basin]

  spec fills_to = flood.spills[flood.turns[basin]].fills_to
  claim any step in path { land.cells[step.at] >= fills_to }

  passes_each_turn(land, flood, path, highest_turn(land, flood, flood.turns[basin]))
}

// Returns the turn of the highest spill on the way outside.
spec fn highest_turn(land: Grid, flood: Flood, turn: Int) -> Int {
  require flood.is_of(land), 0 <= turn < flood.spills.size
  decreases turn
  claim 0 <= result <= turn and flood.spills[result].level == flood.spills[turn].fills_to

  spill = flood.spills[turn]
  if spill.level == spill.fills_to { return turn }
  highest_turn(land, flood, flood.turn_at(target_of(land, spill.crossing)))
}

// Somewhere the path steps to what had been reached before `turn`, and that turn's spill was no
// higher than that step.
proof fn passes_each_turn(land: Grid, flood: Flood, path: [Crossing], turn: Int) {
  require flood.is_of(land), is_way_out(land, path)
  require 0 <= turn < flood.spills.size, turn <= flood.turn_at(path[0].at)
  decreases path.size
  claim any step in path { land.cells[step.at] >= flood.spills[turn].level }

  if turn <= flood.turn_at(target_of(land, path[0])) {
    passes_each_turn(land, flood, path[1..], turn)
  } else {
    // The flood could have taken this step at that turn.
    prove rank_of(land, flood.spills[turn].crossing) <= rank_of(land, path[0])
  }
}

// Whether spills that rank no higher than `rank` link the sides that have turns `a` and `b`.
spec fn Flood.links(self, land: Grid, a: Int, b: Int, rank: Int) -> Bool {
  decreases max(a + b + 2, 0)

  if a == b { return true }
  (later, other) = (max(a, b), min(a, b))
  if other < -1 or not @leads_back(land, later) { return false }
  pass = @spills[later].crossing
  rank_of(land, pass) <= rank and @links(land, @turn_at(target_of(land, pass)), other, rank)
}

// The spills are just the crossings that would be opened in order. They make no loop, since each
// leads to an earlier turn, and this says that any other crossing finds its sides already linked.
pub proof fn opens_in_order(land: Grid, flood: Flood, pass: Crossing) {
  spec (here, there) = (flood.turn_at(pass.at), flood.turn_at(target_of(land, pass)))

  require flood.is_of(land), pass.is_on(land)

  claim flood.links(land, here, there, rank_of(land, pass))

  outranks_turns_between(land, flood, pass)
  are_linked(land, flood, here, there, rank_of(land, pass))
}

// Whether every spill after the earlier of two turns, up to the later, ranks no higher than `rank`.
pub spec fn Flood.stays_under(self, land: Grid, a: Int, b: Int, rank: Int) -> Bool {
  every turn, spill in @spills {
    if min(a, b) < turn <= max(a, b) { rank_of(land, spill.crossing) <= rank }
  }
}

pub proof fn outranks_turns_between(land: Grid, flood: Flood, pass: Crossing) {
  spec next = target_of(land, pass)

  require flood.is_of(land), pass.is_on(land)

  claim flood.stays_under(land, flood.turn_at(pass.at), flood.turn_at(next), rank_of(land, pass))

  if next != outside { crossing.same_both_ways(land, pass) }
}

proof fn are_linked(land: Grid, flood: Flood, a: Int, b: Int, rank: Int) {
  require flood.is_of(land), -1 <= a < flood.spills.size, -1 <= b < flood.spills.size
  require flood.stays_under(land, a, b, rank)
  decreases a + b + 2
  claim flood.links(land, a, b, rank)

  if a != b {
    pass = flood.spills[max(a, b)].crossing
    are_linked(land, flood, flood.turn_at(target_of(land, pass)), min(a, b), rank)
  }
}

// The rule leaves no choice, so land that has a flood in common with other land has the same list.
pub proof fn only_one_flood(land: Grid, a: Flood, b: Flood) {
  require a.is_of(land), b.is_of(land)
  claim a == b

  basins.only_one_division(land, a.basins, b.basins)
  count = min(a.spills.size, b.spills.size)
  agree_up_to(land, a, b, count)
}

proof fn agree_up_to(land: Grid, a: Flood, b: Flood, count: Int) {
  require a.is_of(land), b.is_of(land), a.basins == b.basins
  require 0 <= count <= min(a.spills.size, b.spills.size)
  decreases count
  claim every turn in 0..count { a.spills[turn] == b.spills[turn] }
  claim every basin, turn in a.turns { min(turn, count) == min(b.turns[basin], count) }

  if count > 0 {
    last = count - 1
    agree_up_to(land, a, b, last)
    (x, y) = (a.spills[last].crossing, b.spills[last].crossing)
    prove a.leads_back(land, last) and b.leads_back(land, last)
    prove b.turn_at(target_of(land, x)) < last <= b.turn_at(x.at)
    prove a.turn_at(target_of(land, y)) < last <= a.turn_at(y.at)

    // Each flood could have taken the other's crossing, so neither ranks above the other.
    prove rank_of(land, x) == rank_of(land, y)
    crossing.never_tie(land, x, y)
  }
}
