// A set of calendar days, which can count those between two dates without visiting each.

// The days from `start` up to `end`, which isn't one of them. The set has `earlier` days before
// them.
data Run { start: Int, end: Int, earlier: Int } where start <= end

pub type Days { runs: List<Run> = [] }
  claim is_in_order(@runs)
  claim every index, run in @runs {
    run.earlier == @runs[..index].sum(each => each.end - each.start)
  }

pub spec fn Days.has(self, day: Int) -> Bool { is_in(@runs, day) }

pub spec fn Days.ends_by(self, day: Int) -> Bool {
  every run in @runs { run.end <= day }
}

pub fn Days.new() -> Days { Days {} }

// Adds the days from `start` up to `end`, which must come after all that it has.
pub fn Days.add(edit self, start: Int, end: Int) {
  proved require start <= end and @ends_by(start)

  claim @ends_by(end)
  claim every day: Int { @has(day) == ((old self).has(day) or start <= day < end) }

  @runs.push(Run { start, end, earlier: @count_before(start) })
}

// Both `first` and `last` are included.
pub fn Days.count(self, first: Int, last: Int) -> Int {
  proved require first <= last

  claim result == range_list(first, last + 1).count(day => @has(day))

  proof counts_each_day(@runs, first, last + 1)
  @count_before(last + 1) - @count_before(first)
}

pub fn Days.has_all(self, first: Int, last: Int) -> Bool {
  proved require first <= last

  claim result == every day in first..last + 1 { @has(day) }

  proof all_or_fewer(self, first, last + 1)
  @count(first, last) == last - first + 1
}

fn Days.count_before(self, day: Int) -> Int {
  claim result == days_before(@runs, day)

  next = @runs.partition_point(each => each.start <= day)
  run = @runs.get(next - 1) else return 0
  prove days_before(@runs[..next - 1], day) == run.earlier
  run.earlier + min(day, run.end) - run.start
}

spec fn is_in(runs: [Run], day: Int) -> Bool {
  any run in runs { run.start <= day < run.end }
}

spec fn is_in_order(runs: [Run]) -> Bool {
  every j in 0..runs.size {
    every i in 0..j { runs[i].end <= runs[j].start }
  }
}

spec fn days_before(runs: [Run], day: Int) -> Int {
  runs.sum(run => max(min(day, run.end) - run.start, 0))
}

proof fn counts_each_day(runs: [Run], from: Int, to: Int) {
  require is_in_order(runs), from <= to
  decreases to - from

  claim days_before(runs, to) - days_before(runs, from)
    == range_list(from, to).count(day => is_in(runs, day))

  if from < to {
    counts_each_day(runs, from, to - 1)
    counts_one_day(runs, to - 1)
  }
}

proof fn counts_one_day(runs: [Run], day: Int) {
  require is_in_order(runs)

  claim days_before(runs, day + 1) - days_before(runs, day) == if is_in(runs, day) { 1 } else { 0 }

  if runs.size > 0 { counts_one_day(runs[..runs.size - 1], day) }
}

proof fn all_or_fewer(days: Days, from: Int, to: Int) {
  require from <= to
  decreases to - from

  claim (range_list(from, to).count(day => days.has(day)) == to - from)
    == every day in from..to { days.has(day) }

  if from < to { all_or_fewer(days, from, to - 1) }
}
