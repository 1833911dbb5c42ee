// Limits on how much a running total can grow between any two points, with all that follows from
// them. This is a difference-bound matrix, kept closed, so each limit that it gives can be reached.
import ./rainfall { endless }
import ./truth { fell, never_falls }

// `growth[from][to]` is the most that the total at `to` can be above the total at `from`.
pub type Bounds { growth: List<List<Int>> }
  claim every row in @growth { row.size == @growth.size }

pub spec fn Bounds.points(self) -> Int { @growth.size }

pub spec fn Bounds.hold_for(self, totals: [Int]) -> Bool {
  every from in 0..@growth.size {
    every to in 0..@growth.size { fell(totals, from, to) <= @growth[from][to] }
  }
}

// At first, all that's known is that the total never falls.
pub fn Bounds.new(points: Size) -> Bounds {
  claim result.points() == points
  claim every totals: List<Int> {
    if never_falls(totals, points - 1) { result.hold_for(totals) }
  }

  Bounds {
    growth: List.filled_by(points, from => {
      List.filled_by(points, to => if from < to { endless } else { 0 })
    }),
  }
}

pub fn Bounds.most(self, from: Size, to: Size) -> Int { @growth[from][to] }
pub fn Bounds.least(self, from: Size, to: Size) -> Int { -@growth[to][from] }

pub fn Bounds.add_most(edit self, from: Size, to: Size, most: Int) {
  require most >= @least(from, to)

  claim @points() == old @points()
  claim every totals: List<Int> {
    if (old self).hold_for(totals) and fell(totals, from, to) <= most { @hold_for(totals) }
  }

  if most >= @most(from, to) { return }

  onward = copy @growth[to]
  for edit row in @growth {
    through_limit = row[from] + most
    for point in 0..row.size { row[point] = min(row[point], through_limit + onward[point]) }
  }
}

pub fn Bounds.add_least(edit self, from: Size, to: Size, least: Int) { @add_most(to, from, -least) }
