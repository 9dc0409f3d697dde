// A set of calendar days, which can count those between two dates without visiting each.

// The days from `start` up to `end`, which isn't one of them. The set has `earlier` days before
// them.
data Run { start: Int, end: Int, earlier: Int }

pub type Days { runs: List<Run> = [] }

pub fn Days.new() -> Days { Days {} }

// Adds the days from `start` up to `end`, which must come after all that it has.
pub fn Days.add(edit self, start: Int, end: Int) {
  @runs.push(Run { start, end, earlier: @count_before(start) })
}

// Both `first` and `last` are included.
pub fn Days.count(self, first: Int, last: Int) -> Int {
  @count_before(last + 1) - @count_before(first)
}

fn Days.count_before(self, day: Int) -> Int {
  run = @runs.get(@runs.partition_point(each => each.start <= day) - 1) else return 0
  run.earlier + min(day, run.end) - run.start
}
