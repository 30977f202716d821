// Counts the layers that lie over each position in a row. A layer is made of runs of positions, and
// takes no longer to add if they're long.

// The positions from `start` to just before `end`.
pub data Run { start: Int, end: Int }

pub spec fn covers(runs: [Run], position: Int) -> Bool {
  any run in runs { run.start <= position < run.end }
}

// `steps` has how much deeper each position is than the one before it. The last is past the row.
pub type Layers { steps: List<Int> }
  claim @steps.size > 0

pub spec fn Layers.size(self) -> Int { @steps.size - 1 }
pub spec fn Layers.depth(self, position: Int) -> Int { @steps.first_items(position + 1).sum() }

pub fn Layers.new(size: Size) -> Layers {
  claim result.size() == size and every position in 0..size { result.depth(position) == 0 }

  Layers { steps: List.filled(size + 1, 0) }
}

// The runs may overlap, and are still just one layer.
pub fn Layers.add(edit self, take runs: List<Run>) {
  proved require every run in runs { 0 <= run.start <= run.end <= @size() }
  claim @size() == (old self).size()
  claim every position in 0..@size() {
    @depth(position) == (old self).depth(position) + Int(covers(old runs, position))
  }

  runs.sort_by(run => run.start)
  var reached = 0
  for at, run in runs {
    invariant every position in 0..@size() {
      @depth(position) == (old self).depth(position) + Int(covers(runs[..at], position))
    }

    // From this run's start on, the earlier runs cover just the positions before `reached`.
    invariant at == runs.size or every position in runs[at].start..@size() {
      covers(runs[..at], position) == (position < reached)
    }

    if run.end <= reached { continue }
    @raise(Run { ..run, start: max(run.start, reached) })
    reached = run.end
  }
}

fn Layers.raise(edit self, run: Run) {
  proved require 0 <= run.start <= run.end <= @size()
  claim @size() == (old self).size()
  claim every position in 0..@size() {
    @depth(position) == (old self).depth(position) + Int(run.start <= position < run.end)
  }

  @steps[run.start] += 1
  @steps[run.end] -= 1
}

pub fn Layers.depths(self) -> List<Int> {
  claim result.size == @size() and every position, depth in result { depth == @depth(position) }

  var depths = List<Int>(), depth = 0
  for step in @steps[..@steps.size - 1] {
    depth += step
    depths.push(depth)
  }

  depths
}
