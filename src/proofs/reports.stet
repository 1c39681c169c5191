// What a step's totals hold, in terms of the attempts that have been added up.

part of reports

spec fn Totals.has_names_in(self, names: Set<Text>) -> Bool {
  every exit, _ in @exits { exit.action < names.size }
}

// How many shoppers are in progress or in an exit.
spec fn Totals.endings(self) -> Int { @in_progress + @exits.values().sum() }

// There's an ending for each unfinished attempt that stops at this step.
spec fn Totals.has_endings_of(self, attempts: [List<Mark>], step: Int, steps: Int) -> Bool {
  @endings()
    == if step + 1 < steps { attempts.count(attempt => attempt.size == step + 1) } else { 0 }
}

// There are delays for each attempt that includes this step, unless it's the first.
spec fn Totals.has_delays_of(self, attempts: [List<Mark>], step: Int, limit: Duration) -> Bool {
  size = if step > 0 { attempts.count(attempt => attempt.size > step) } else { 0 }
  @since_previous.size == size
    and @since_start.size == size
    and (every delay in @since_previous { 0 <= delay <= limit.micros() })
    and every delay in @since_start { 0 <= delay <= limit.micros() }
}
