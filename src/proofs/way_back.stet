// A way to one point would lead on to every later one, by the solution's own tilts.
part of way_back

proof fn ends_agree(grid: Grid, request: Request, tilts: [Tilt]) {
  require request.banned.is_empty()
  claim end_after(grid, request, tilts) == end_from(grid, request.start, tilts)

  if not tilts.is_empty() { ends_agree(grid, request, tilts[..tilts.size - 1]) }
}

// This is what a search's claim comes to if it has no bans.
proof fn outcome_is_right(grid: Grid, request: Request, outcome: Outcome) {
  require request.banned.is_empty(), outcome.is_right(grid, request)
  claim if outcome is :found(way) { is_shortest(grid, request.start, way, request.goal) }
  claim if outcome is :no_path { is_beyond(grid, request.start, request.goal, 1 << 48) }

  prove every tilts: List<Tilt> {
    end_after(grid, request, tilts) == end_from(grid, request.start, tilts)
  } by {
    ends_agree(grid, request, tilts)
  }
}

proof fn earlier_are_out_of_reach(grid: Grid, goals: Arrangement, plan: [Move], point: Int) {
  require 0 <= point < plan.size
  require every i in 1..plan.size {
    grid.after(plan[i - 1].from, plan[i - 1].tilt) == plan[i].from
  }

  require is_beyond(grid, goals, plan[point].from, (1 << 48) - plan.size + point)
  claim are_out_of_reach(grid, goals, plan, 0, point + 1)

  if point > 0 {
    before = plan[point - 1]
    prove every tilts: List<Tilt> {
      if tilts.size < (1 << 48) - plan.size + point { end_from(grid, goals, tilts) != before.from }
    } by {
      // One more tilt would lead on to the next point.
      prove (tilts + [before.tilt])[..tilts.size] == tilts
      prove end_from(grid, goals, tilts + [before.tilt]) != plan[point].from
    }

    earlier_are_out_of_reach(grid, goals, plan, point - 1)
  }
}
