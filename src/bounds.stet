// Limits on how much a running total can grow between any two points, with all that follows from
// them. This is a difference-bound matrix, kept closed, so each limit that it gives can be reached.
import ./rainfall { endless }
import ./truth { fell, never_falls }

// `growth[from][to]` is the most that the total at `to` can be above the total at `from`.
pub type Bounds { growth: List<List<Int>> }
  claim every row in @growth { row.size == @growth.size }

  // It's closed: no route through a third point gives a tighter limit.
  claim every point in 0..@growth.size { @growth[point][point] == 0 }
  claim every from in 0..@growth.size {
    every via in 0..@growth.size {
      every to in 0..@growth.size { @growth[from][to] <= @growth[from][via] + @growth[via][to] }
    }
  }

pub spec fn Bounds.points(self) -> Int { @growth.size }

pub spec fn Bounds.limit(self, from: Int, to: Int) -> Int {
  if 0 <= from < @points() and 0 <= to < @points() { @growth[from][to] } else { 0 }
}

pub spec fn Bounds.hold_for(self, totals: [Int]) -> Bool {
  every from in 0..@growth.size {
    every to in 0..@growth.size { fell(totals, from, to) <= @growth[from][to] }
  }
}

// At first, all that's known is that the total never falls.
pub fn Bounds.new(points: Size) -> Bounds {
  claim result.points() == points
  claim every from in 0..points {
    every to in 0..from { result.limit(from, to) <= 0 }
  }

  claim every totals: List<Int> {
    if never_falls(totals, points - 1) { result.hold_for(totals) }
  }

  Bounds {
    growth: List.filled_by(points, from => {
      List.filled_by(points, to => max(to - from, 0) * endless)
    }),
  }
}

pub fn Bounds.most(self, from: Size, to: Size) -> Int { @growth[from][to] }
pub fn Bounds.least(self, from: Size, to: Size) -> Int { -@growth[to][from] }

pub fn Bounds.add_most(edit self, from: Size, to: Size, most: Int) {
  require most >= @least(from, to)

  claim @points() == old @points()
  claim @limit(from, to) <= most
  claim every a in 0..@points() {
    every b in 0..@points() { @limit(a, b) <= (old self).limit(a, b) }
  }

  claim every totals: List<Int> {
    if (old self).hold_for(totals) and fell(totals, from, to) <= most { @hold_for(totals) }
  }

  if most >= @most(from, to) { return }

  onward = copy @growth[to]
  for edit row in @growth {
    through_limit = row[from] + most
    for point in 0..row.size { row[point] = min(row[point], through_limit + onward[point]) }
  }

  prove every a in 0..@growth.size {
    every b in 0..@growth.size {
      @growth[a][b]
        == min((old @growth)[a][b], (old @growth)[a][from] + most + (old @growth)[to][b])
    }
  }
}

pub fn Bounds.add_least(edit self, from: Size, to: Size, least: Int) { @add_most(to, from, -least) }

// ## Totals that reach the limits

// Totals that grow as much as they can from every point to `end`.
pub spec fn Bounds.wettest_before(self, end: Int) -> [Int] {
  require 0 <= end < @points()

  claim result.size == @points() and result[0] == 0 and @hold_for(result)
  claim every point in 0..@points() { fell(result, point, end) == @limit(point, end) }

  range_list(0, @points()).map(point => @limit(0, end) - @limit(point, end))
}

// Totals that grow as little as they can from every point to `end`, given that they have to grow by
// `least` from `from`.
pub spec fn Bounds.driest_before(self, end: Int, from: Int, least: Int) -> [Int] {
  require 0 <= end < @points(), 0 <= from < @points(), least <= @limit(from, end)

  claim result.size == @points() and result[0] == 0 and @hold_for(result)
  claim fell(result, from, end) >= least
  claim every point in 0..@points() {
    fell(result, end, point) == min(@limit(end, point), @limit(from, point) - least)
  }

  origin = min(@limit(end, 0), @limit(from, 0) - least)
  range_list(0, @points())
    .map(point => min(@limit(end, point), @limit(from, point) - least) - origin)
}
