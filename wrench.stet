// A driver for a robot's powered wrench. It tightens the bolts of a part in steps, gives each step
// a verdict and a short curve, and releases the part once every position has passed.
//
// Start with `Part`. The hardware's port and the units are in the module `spindle`, and `simulator`
// provides that port.

pub module

import ./core/driver { Run, has_recovered, only_tightened, run_bolt, was_told_to_brake }
import ./core/measurements { goes_on_from }
import ./core/recipe as recipes
import ./core/report as reporting { step_after }
import ./core/verdict as judging
import ./spindle { Spindle }

pub type Recipe = recipes.Recipe
pub type Step = recipes.Step
pub type StepNumber = recipes.StepNumber
pub type TorqueRange = recipes.TorqueRange
pub type AngleRange = recipes.AngleRange
pub type Percent = recipes.Percent
pub type TimeLimit = recipes.TimeLimit
pub type RecipeProblem = recipes.RecipeProblem

pub type Report = reporting.Report
pub type Measurements = measurements.Measurements
pub type Verdict = judging.Verdict
pub type Fault = judging.Fault
pub type NotStarted = driver.NotStarted

pub data Position { name: Text, recipe: Recipe }

// A position is waiting for as long as it has a step to run.
pub type Status = waiting | passed | rejected

pub type Record {
  pub readonly recipe: Recipe,
  pub readonly status: Status = :waiting,

  // How many of the recipe's steps the present bolt has been through without a fault.
  pub readonly steps_done: Size = 0,

  // Every attempt at this position, oldest first, including those on bolts since replaced.
  pub readonly reports: List<Report> = [],
}

// A result gets in only by running the spindle at that position, so there's no way to hand a part
// one from another bolt, or the same one twice. It's unique because a copy would let the same bolt
// be tightened again.
pub unique type Part {
  pub readonly records: Map<Text, Record>,
  pub readonly is_released: Bool = false,
}
  claim every _, record in @records { record.recipe.problem() is none }
  claim every name, record in @records {
    if record.status is :passed { has_own_pass(name, record) }
  }

  // A bolt passes only after all its steps.
  claim every name, record in @records { has_own_steps(name, record) }

  // A part is released only when every listed position has its own passing result.
  claim if @is_released {
    every name, record in @records { record.status is :passed and has_own_pass(name, record) }
  }

  // No position is ever dropped from the list, or given another recipe.
  claim every pub method {
    every name: Text {
      @records.get(name)?.recipe == (old @records).get(name)?.recipe
    }
  }

  // Only a new bolt reopens a position, or undoes a step.
  claim every pub method except [replace_bolt] {
    every name: Text {
      if @records.get(name) is some(now) and (old @records).get(name) is some(before) {
        now.steps_done >= before.steps_done
          and (now.status is not :waiting or before.status is :waiting)
      }
    }
  }

// Unless the bolt was rejected, its latest reports are of its steps so far, in order. Each went
// well, and went on from the one before.
spec fn has_own_steps(name: Text, record: Record) -> Bool {
  first = record.reports.size - record.steps_done
  first >= 0
    and record.steps_done <= record.recipe.step_count()
    and (record.status is :passed) == (record.steps_done == record.recipe.step_count())
    and (record.status is :rejected or every at in first..record.reports.size {
      report = record.reports[at]
      report.step == at - first + 1
        and report.verdict is not :rejected(_)
        and report.position == name
        and report.recipe == record.recipe
        and (at == first or goes_on_from(report.measured, record.reports[at - 1].measured))
    })
}

// The position has a step to run, and no bolt on the part lacks an earlier one of its own recipe.
spec fn is_due(records: Map<Text, Record>, name: Text) -> Bool {
  records.get(name) is some(record) and record.status is :waiting and every _, other in records {
    other.steps_done >= record.steps_done or other.status is :passed
  }
}

// The latest attempt at this position passed, and was made there by its own recipe.
spec fn has_own_pass(name: Text, record: Record) -> Bool {
  record.reports.last() is some(report)
    and report.verdict is :passed
    and report.position == name
    and report.recipe == record.recipe
}

pub type ListError = no_positions | listed_twice(Text) | bad_recipe(Text, RecipeProblem)

ListError is Shown {
  fn text(self) -> Text {
    match self {
      :no_positions => "a part needs at least one position"
      :listed_twice(name) => "position {name} is listed twice"
      :bad_recipe(name, problem) => "the recipe for {name} can't be used: {problem.rule}"
    }
  }
}

// Nothing was turned, and nothing has changed.
pub table Refusal  | meaning: Str {
  unknown_position | "the part has no such position"
  already_passed   | "that bolt has already passed"
  needs_new_bolt   | "that bolt was rejected, and someone has to replace it"
  out_of_turn      | "another bolt on the part still lacks an earlier step"
  already_released | "the part has already been released"
}

Refusal is Shown {
  fn text(self) -> Text { @meaning }
}

// The attempt was recorded and its bolt rejected, but the spindle may still be turning.
pub data SpindleFault { fault: Fault }

SpindleFault is Shown {
  fn text(self) -> Text { "the spindle needs attention: {@fault.meaning}" }
}

pub data Unfinished { positions: List<Text> }

Unfinished is Shown {
  fn text(self) -> Text { "there's no passing result for {@positions.join(", ")}" }
}

pub fn Part.new(positions: [Position]) -> Part fails ListError {
  claim if succeeds {
    not result.is_released and every position in positions {
      result.records.get(position.name) == Record { recipe: position.recipe }
    }
  }

  // An empty list is surely a mistake, and would let the part go with nothing tightened.
  if positions.is_empty() { fail :no_positions }
  var records = Map<Text, Record>()
  for position in positions {
    if records.has(position.name) { fail :listed_twice(position.name) }
    if position.recipe.problem() is some(problem) { fail :bad_recipe(position.name, problem) }
    records[position.name] = Record { recipe: position.recipe }
  }

  Part { records }
}

// Runs the next step at a position that's waiting, and returns the verdict on its last attempt. A
// bad bolt is a verdict, but a bad spindle is a failure, so that a loop over the positions stops. A
// lost sample that was retried only shows in the reports.
//
// After `NotStarted` the position is still waiting, unless it was a retry that couldn't begin. Then
// the earlier reports are kept, and the bolt is rejected.
pub fn Part.fasten(edit self, position: Str) -> Verdict fails Refusal | NotStarted | SpindleFault
    uses Spindle {
  spec was_due = is_due(old @records, position)
  spec steps_before = (old @records).get(position)?.steps_done else 0

  // A step is run once, and in its turn. Calling this again can't retry it.
  claim (fails Refusal) == not was_due
  claim before run_bolt(_, _, done) { step_after(done) == steps_before + 1 }
  claim if not was_due {
    Spindle.drive never called and identical(@records, old @records)
  }

  claim if was_due and @records.get(position) is some(record) and record.status is not :rejected {
    record.steps_done == steps_before + 1
      or (fails NotStarted and Spindle.drive never called and identical(@records, old @records))
  }

  // A bolt that has been through a step is never turned back.
  claim if steps_before > 0 and @records.get(position) is some(record) {
    only_tightened(record.recipe)
  }

  // However an operation fails, the last command is the brake. The caller is told, unless it was a
  // lost sample and the bolt was started again.
  claim Spindle.drive never called or was_told_to_brake()
  claim has_recovered() or fails SpindleFault
  claim every Spindle.begin(_) returned answer {
    answer is :ok(_) or fails NotStarted or (answer is :canceled and fails SpindleFault)
  }

  // Every attempt has its own report, and there's at most one more than the recipe has retries.
  claim if @records.get(position) is some(record) and (old @records).get(position) is some(before) {
    record.reports.size == before.reports.size + driver.run_attempt.calls.size
      and record.reports.size <= before.reports.size + Int(record.recipe.retries) + 1
  }

  claim run_bolt.calls.size <= 1
  claim never uses Spindle except [run_bolt]
  claim before run_bolt(place, _, _) { place == position }
  claim if succeeds {
    (result is :passed) == (@records.get(position)?.status == :passed)
      and (result is :step_done) == (@records.get(position)?.status == :waiting)
  }

  claim every other: Text {
    other == position or @records.get(other) == (old @records).get(other)
  }

  if @refusal(position) is some(refusal) { fail refusal }
  edit record = @records.get(position) else panic("an unknown position is refused")
  done: Report? = if record.steps_done > 0 { record.reports[record.reports.size - 1] } else { none }
  Run { reports, not_started } = run_bolt(position, record.recipe, done)
  if not_started is some(cause) and reports.is_empty() { fail cause }
  verdict = reports[reports.size - 1].verdict
  record.reports.append(reports)
  if verdict is not :rejected(_) { record.steps_done += 1 }
  record.status = match verdict {
    :passed => :passed
    :step_done => :waiting
    :rejected(_) => :rejected
  }

  if not_started is some(cause) { fail cause }
  if verdict is :rejected(fault) and fault.blames_spindle() { fail SpindleFault { fault } }

  verdict
}

// Why the next step at this position may not be run now, if there's a reason.
fn Part.refusal(self, position: Str) -> Refusal? {
  record = @records.get(position) else return :unknown_position
  match record.status {
    :waiting if record.steps_done > @rounds_done() => :out_of_turn
    :waiting => none
    :passed => :already_passed
    :rejected => :needs_new_bolt
  }
}

// How many steps every bolt has been through, apart from those that have no more.
fn Part.rounds_done(self) -> Int {
  claim every _, record in @records { record.status is :passed or record.steps_done >= result }
  claim result == Int.max_value()
    or any _, record in @records { record.status is not :passed and record.steps_done == result }

  var fewest = Int.max_value()
  for _, record in @records {
    if record.status is not :passed { fewest = min(fewest, record.steps_done) }
  }

  fewest
}

// The first listed position whose next step may be run now. There's none once every bolt has
// passed, or while a rejected one holds the rest back.
pub fn Part.next_position(self) -> Text? {
  claim result == @records.keys().first_where(name => is_due(@records, name))

  rounds_done = @rounds_done()
  for name, record in @records {
    if record.status is :waiting and record.steps_done == rounds_done { return name }
  }

  none
}

// Records that a person has put a new bolt at this position, which starts at its first step. This
// is the only way for a step to be run again, so never call it without that person.
pub fn Part.replace_bolt(edit self, position: Str) fails Refusal {
  claim fails == (old @is_released or not (old @records).has(position))
  claim if succeeds {
    @records.get(position) is some(record) and record.status is :waiting and record.steps_done == 0
  }

  claim every other: Text {
    other == position or @records.get(other) == (old @records).get(other)
  }

  if @is_released { fail :already_released }
  edit record = @records.get(position) else fail :unknown_position
  record.status = :waiting
  record.steps_done = 0
}

// The positions that have no passing result, in the order that they were listed.
pub fn Part.unfinished(self) -> List<Text> {
  @records.filter_map((name, record) => if record.status is :passed {
    none
  } else {
    some(copy name)
  })
}

// Lets the part leave the station. After that, its records can't change.
pub fn Part.release(edit self) fails Unfinished {
  claim succeeds == every _, record in @records { record.status is :passed }
  claim @is_released == succeeds
  claim identical(@records, old @records)

  if not @records.all((_, record) => record.status is :passed) {
    fail Unfinished { positions: @unfinished() }
  }

  @is_released = true
}
