// Runs the library's tests as a caller would, and keeps a diary of the calls that they make.

import /randtest {
  ConstrainedReport, Plan, StoppableReport, run_constrained, run_constrained_stoppable,
  run_stoppable,
}
import /src/acceptance { Answer }
import /src/design { Design }
import ./helpers {
  accept_if, fails_for_tenth, fall_in_pressure, one_treated, rejects_two_and_doubts_one,
  twelve_practices,
}

// A design, with its caller's functions.
pub data Study { design: Design, rule: fn([Int]) -> Answer, statistic: fn([Int]) -> F64 }

pub fn practices_study() -> Study {
  Study { design: twelve_practices(), rule: treats_about_half, statistic: fall_in_pressure }
}

fn treats_about_half(labels: [Int]) -> Answer { accept_if(11 <= labels.sum() <= 13) }

pub fn one_of_ten_study(treated: Int) -> Study {
  Study {
    design: one_treated(treated),
    rule: rejects_two_and_doubts_one,
    statistic: fails_for_tenth,
  }
}

pub fn Study.with_rule(self, plan: Plan, draw_limit: Int) -> ConstrainedReport {
  Diary.clear()
  run_constrained(@design, plan, draw_limit, labels => @ask(labels), labels => @evaluate(labels))
}

// The check says stop when it's told `stop_at`, and would say go on if it were asked again.
pub fn Study.with_check(self, plan: Plan, stop_at: Int) -> StoppableReport {
  Diary.clear()
  run_stoppable(@design, plan, labels => @evaluate(labels), tried => check(tried, stop_at))
}

pub fn Study.with_rule_and_check(
  self,
  plan: Plan,
  draw_limit: Int,
  stop_at: Int,
) -> StoppableReport {
  Diary.clear()
  run_constrained_stoppable(
    @design,
    plan,
    draw_limit,
    labels => @ask(labels),
    labels => @evaluate(labels),
    tried => check(tried, stop_at),
  )
}

fn Study.ask(self, labels: [Int]) -> Answer {
  Diary.note(:rule(copy labels))
  @rule(labels)
}

fn Study.evaluate(self, labels: [Int]) -> F64 {
  Diary.note(:statistic(copy labels))
  @statistic(labels)
}

fn check(tried: Int, stop_at: Int) -> Bool {
  Diary.note(:check(tried))
  tried == stop_at
}

// A call of one of the caller's functions.
pub type Call = rule(List<Int>) | statistic(List<Int>) | check(Int)

// Closures can't share a list, so they put their calls in order here.
pub port Diary {
  clear()
  note(call: Call)

  // Returns the calls of the latest test.
  entries() -> List<Call>
}

pub data FakeDiary { noted: List<Call> = [] }

pub FakeDiary is Diary {
  fn clear(edit self) { @noted.clear() }
  fn note(edit self, call: Call) { @noted.push(call) }
  fn entries(self) -> List<Call> { @noted }
}

// Returns the labels that the latest test gave to the rule.
pub fn given_to_rule() -> List<List<Int>> {
  Diary.entries().filter_map(call => if call is :rule(labels) { copy labels } else { none })
}

pub fn given_to_statistic() -> List<List<Int>> {
  Diary.entries().filter_map(call => if call is :statistic(labels) { copy labels } else { none })
}

// How often the rule and the statistic were called, and what the check was told.
pub data Calls { rule: Int = 0, statistic: Int = 0, told: List<Int> = [] }

// Sums up the calls of the latest test.
pub fn calls() -> Calls {
  var summary = Calls {}
  for call in Diary.entries() {
    match call {
      :rule(_) => summary.rule += 1
      :statistic(_) => summary.statistic += 1
      :check(tried) => summary.told.push(tried)
    }
  }

  summary
}
