// One attempt on a bolt, as a state machine that takes each sample and returns the next command.
//
// It uses no port and no heap, and has no loop, so every sample takes about the same time.
// test/work.py checks that of its machine code. The helpers that most samples go through are
// `inline`, since each call would add 10 to 20 instructions.
import ../spindle { Angle, Command, Sample, SampleRate, Torque, reply_limit, turn }
import ./approach { Approach }
import ./averager { Averager, max_samples }
import ./curve { Recorder, max_curve_size }
import ./furthest { Furthest }
import ./knees { Knees }
import ./measurements { Measurements, goes_on_from }
import ./peaks { Peaks }
import ./recipe { Recipe, Step, StepNumber, TimeLimit }
import ./report { Report }
import ./retry { Evidence, Loss, Start }
import ./sensors { Sensors }
import ./standstill { Standstill, encoder_jitter, samples_to_rest }
import ./take_up { TakeUp }
import ./verdict { Fault, Findings, is_rejected_for, prevailing }

part flicker

// The curve is offered a point each time that the bolt has turned this many of the recipe's point
// spacings. Going by angle keeps the knee at seating, which the spindle passes at full speed, and
// the wide gap leaves most of the curve's room for the tightening.
const free_gap = 256
const loaded_gap = 4

// Backing and starting are the two halves of finding the thread. A later step begins by taking up
// the socket's play, and then goes straight to tightening.
pub type Stage = taking_up | backing | starting | running_down | tightening | braking | stopped

type SampleCount = Int where 0 <= it <= max_samples

pub type Attempt {
  pub readonly recipe: Recipe,

  // Which of the recipe's steps this is an attempt at.
  pub readonly number: StepNumber = 1,
  pub readonly goal: Step,

  pub readonly stage: Stage = :backing,

  // What has gone wrong so far. It put the brake on, or else was found under the brake.
  pub readonly fault: Fault? = none,

  // What's left of the recipe's two time limits.
  turning_samples: SampleCount,
  braking_samples: SampleCount,

  // How many more operations may run out their time before the braking limit counts as spent.
  late_waits: Size,

  // Each of these has one job with the raw samples. Only a later step has a take-up.
  pub readonly sensors: Sensors,
  pub readonly furthest: Furthest,
  pub readonly peaks: Peaks = Peaks.new(),
  approach: Approach,
  pub readonly take_up: TakeUp? = none,
  pub readonly evidence: Evidence,
  standstill: Standstill,

  // The averager turns samples into points, for the slope and the stored curve.
  averager: Averager = Averager.new(0),
  pub readonly knees: Knees = Knees.new(),
  recorder: Recorder = Recorder.new(),
  recorded_at: Angle = 0,
}
  claim @recipe.seating_slope > 0 and @recipe.free_torque > 0
  claim @number <= @recipe.step_count() and @goal == @recipe.step(@number)
  claim if @take_up?.earlier is some(earlier) {
    @stage is not (:backing | :starting | :running_down)
      and earlier.seated_at is some(seat)
      and earlier.final.angle - seat <= @recipe.angle.max
      and earlier.loaded_at is not none
      and @knees.seated_at is not none
  } else {
    @stage is not :taking_up
  }

  claim if @stage is :backing { @knees.seated_at is none and @knees.ending is none }
  claim @approach.back_torque <= @recipe.torque.max
  claim if @stage is :taking_up { @take_up?.at is none and @knees.ending is none }
  claim if @knees.last_unloaded is some(foot) { foot.torque <= @recipe.free_torque }
  claim @averager.is_under(@peaks.highest)
  claim if @knees.yielded_at is not none { @peaks.highest > @recipe.safe_torque }
  claim if is_turning(@stage) { @fault is none }
  claim if @evidence.lone_loss is not none { @fault == :bad_reading and @knees.seated_at is none }
  claim not (@sensors.has_gap and is_turning(@stage))
  claim if @stage is :tightening { @knees.seated_at is not none }
  claim if @stage is :tightening and @take_up is not none { @take_up?.at is not none }
  claim @furthest.sample.torque <= @peaks.highest and @furthest.first_doubt.torque <= @peaks.highest
  claim @has_room_for(0)
  claim is_turning(@stage)
    or @fault is not none
    or (@knees.seated_at is not none and match @goal {
      :to_torque(torque) => @peaks.clamping >= torque or @knees.yielded_at is not none
      :by_angle(angle) => @take_up?.at is some(start) and @furthest.sample.angle - start >= angle
      :to_yield => @knees.yielded_at is not none
    })

// Nothing that counts samples or points can overflow, with this many on top of the time limits.
spec fn Attempt.has_room_for(self, extra: Int) -> Bool {
  max(@averager.count, max(@knees.straight.pending(), @recorder.offered))
    <= max_samples - @turning_samples - @braking_samples - extra
}

pub fn is_turning(stage: Stage) -> Bool { stage is not (:braking | :stopped) }

// Begins a first step.
pub fn Attempt.new(recipe: Recipe, rate: SampleRate, start: Start = Start {}) -> Attempt {
  proved require recipe.problem() is none

  claim result.recipe == recipe and result.stage is :backing and result.number == 1
  claim result.evidence.has_run_free == start.has_run_free

  // Twice the recipe's fastest speed is believed, even between readings that flicker opposite ways.
  claim every speed in [recipe.finding_speed, recipe.rundown_speed, recipe.tightening_speed] {
    (result.sensors.max_jump - 2 * encoder_jitter) * rate >= 2 * speed * turn / 60
  }

  // At rest, flicker may stay on one side for 10 ms and for 16 samples. It can't put off the end by
  // more than twice that and 40 ms, or 120 ms if the recipe has a speed under 3 rpm.
  claim result.furthest.max_doubts == max(rate.ceil_div(100), 16)
  claim result.samples_to_settle()
    <= 2 * result.furthest.max_doubts + 4 * samples_to_rest(rate, recipe.slowest_speed()) + 2

  Attempt {
    recipe,
    goal: recipe.step(1),
    evidence: Evidence.new(start),
    approach: start.approach(recipe),
    turning_samples: samples_in(recipe.time_limit, rate),
    braking_samples: samples_in(recipe.braking_limit, rate)
      + samples_to_rest(rate, recipe.slowest_speed()),
    late_waits: recipe.braking_limit.micros().ceil_div(reply_limit.micros()),
    sensors: Sensors.new(recipe, rate),
    furthest: Furthest.new(rate),
    standstill: Standstill.new(rate, recipe.slowest_speed()),
  }
}

// Begins the step after one that's done.
pub fn Attempt.after(done: Report, rate: SampleRate) -> Attempt {
  proved require done.verdict is :step_done and done.recipe.problem() is none

  number = StepNumber(done.step + 1)
  Attempt {
    ..Attempt.new(done.recipe, rate),
    number,
    goal: done.recipe.step(number),
    take_up: TakeUp.new(done.measured),
    stage: :taking_up,
    knees: done.knees.for_next_step(done.recipe),
  }
}

// Where the bolt seated, if it has. Only its first step decides that.
pub fn Attempt.seat(self) -> Int? {
  take_up = @take_up else return Int(try @knees.seated_at)
  take_up.carry_over(take_up.earlier.seated_at, @furthest.sample)
}

fn samples_in(time: TimeLimit, rate: SampleRate) -> Int {
  (time.micros() * rate).ceil_div(1_000_000)
}

// No attempt takes more samples than this before it has stopped.
pub spec fn Attempt.samples_left(self) -> Int {
  @turning_samples + @braking_samples + match @stage {
    :stopped => 0
    :braking => 1
    else => 2
  }
}

// The final sample is the furthest one. But under the brake, one that may only have flickered
// needn't lower the torque, and one that has lost the load only counts if the spindle stays there.
spec fn is_right_final(final: Sample, earlier: Attempt, sample: Sample) -> Bool {
  before = earlier.furthest.sample
  gain = sample.angle - before.angle
  has_load = 20 * sample.torque >= 19 * before.torque.abs()
  if gain > 2 * encoder_jitter or (gain > 0 and is_turning(earlier.stage)) {
    final == sample
  } else if gain > 0 and has_load {
    final.angle == sample.angle
      and sample.torque <= final.torque <= max(sample.torque, before.torque)
  } else if gain <= encoder_jitter {
    final == before
  } else {
    doubted = if earlier.furthest.doubts == 0 { sample } else { earlier.furthest.first_doubt }
    final == before or final == doubted
  }
}

// Takes the next sample, or none if it was lost, and returns what the spindle should do now.
pub fn Attempt.step(edit self, reading: Sample?) -> Command {
  proved require @stage is not :stopped

  // The brake goes on at the first sample that's lost or over a limit, and then stays on.
  claim (result is :brake) == not is_turning(@stage)
  claim if not is_turning(old @stage) or reading is none { result is :brake }
  claim if reading is some(sample) and sample.torque > @recipe.torque.max { result is :brake }
  claim if reading is some(sample) and @seat() is some(seat) {
    sample.angle - seat <= @recipe.angle.max or result is :brake
  }

  // It goes on at the first sample that ends the step, too.
  claim if reading is some(sample) and @seat() is not none and @goal is :to_torque(torque) {
    sample.torque < torque or result is :brake
  }

  claim if reading is some(sample) and @take_up?.at is some(start) and @goal is :by_angle(angle) {
    sample.angle - start < angle or result is :brake
  }

  claim if @knees.ending == :stripped { result is :brake }
  claim if @knees.ending == :yielded and @goal is not :by_angle(_) { result is :brake }
  claim if @knees.ending == :stripped and old @knees.ending != :stripped { @fault is not none }

  // A bolt that has seated, in this step or an earlier one, is only turned slowly forward.
  claim if @seat() is not none {
    result is :brake or result == :forward(@recipe.tightening_speed)
  }

  claim if (old self).seat() is not none { @seat() is not none }

  // The load is taken up at the first sample with nine tenths of it. The bolt is loosened if the
  // spindle is past the take-up by then, and for no other reason. A step that has ended sooner can
  // still come to the load under the brake.
  spec has_load = reading is some(sample)
    and old @take_up?.earlier is some(earlier)
    and 10 * sample.torque >= 9 * earlier.load()
  spec is_waiting = old @stage is :braking and old @fault is none and old @take_up?.at is none

  claim if (old @stage is :taking_up
        or (is_waiting
          and has_load
          and @stage is :braking
          and @furthest.sample.angle > old @furthest.sample.angle))
      and reading is some(sample)
      and @fault is not some(:bad_reading | :timed_out) {
    is_too_far = sample.angle > @recipe.take_up
    (@fault == :loosened) == is_too_far
      and @take_up?.at == if has_load and not is_too_far { some(sample.angle) } else { none }
  } else if @stage is :stopped and @take_up?.at != old @take_up?.at {
    // That's only taken back if the bolt already had the step's torque, and gained no more.
    @take_up?.at is none
      and @fault is none
      and old @take_up?.at is some(start)
      and @furthest.sample.angle - start < 16 * @recipe.point_spacing
      and @take_up?.earlier is some(earlier)
      and @goal is :to_torque(torque)
      and max(torque, @furthest.sample.torque) <= earlier.load()
  } else {
    @take_up?.at == old @take_up?.at and (@fault != :loosened or old @fault == :loosened)
  }

  claim @number == old @number and @take_up?.earlier == old @take_up?.earlier

  // Nothing that's read while backing moves the seat or the ending. Under the brake, nor does a
  // sample that's no further on, or any that follows a fault.
  claim if old @stage is :backing
      or (old @stage is :braking
        and (@furthest.sample.angle == old @furthest.sample.angle or old @fault is not none)) {
    identical(@knees, old @knees)
  }

  // Going forward, any load before the earliest seating angle is a fault, whatever the slope shows.
  claim if reading is some(sample)
      and @take_up is none
      and old @stage is :starting | :running_down | :tightening {
    sample.torque <= @recipe.free_torque
      or sample.angle - @approach.started_at >= @recipe.rundown.min
      or @fault is not none
  }

  claim old @stage is :backing
    or (@stage is not :backing and @approach.started_at == old @approach.started_at)

  // Only a lost sample that puts the brake on can be retried. A second one rules that out, and so
  // does a jump, or a torque that's reversed or could be that of a bolt that has seated.
  claim if @evidence.lone_loss is some(loss) {
    if is_turning(old @stage) {
      reading is none and (loss is :backing) == (old @stage is :backing)
    } else {
      old @evidence.lone_loss == loss
        and reading is some(sample)
        and (sample.angle - old @sensors.last_angle).abs()
          <= (if old @sensors.has_gap { 2 } else { 1 }) * @sensors.max_jump
    }
  }

  claim if @evidence.lone_loss is some(loss) {
    Sample { angle, torque } = if reading is some(sample) { sample } else { @furthest.sample }
    match loss {
      :backing => torque.abs() <= @approach.back_torque
      :going_forward => -@recipe.free_torque <= torque
        and (torque <= @recipe.free_torque or angle - @approach.started_at < @recipe.rundown.min)
    }
  }

  // Only a sample with no load, beyond any play, shows that the bolt wasn't snug.
  claim if @evidence.has_run_free and not old @evidence.has_run_free {
    reading is some(sample)
      and sample.angle.abs() > @recipe.take_up
      and sample.torque <= @recipe.free_torque
  }

  claim if @sensors.has_gap { is_turning(old @stage) and reading is none }

  // A fault is never forgotten, and every sample counts toward the verdict, even under the brake.
  claim if old @fault is not none or reading is none { @fault is not none }
  claim if reading is some(sample) {
    @peaks.highest == max(old @peaks.highest, sample.torque)
      and if old @stage is :backing | :taking_up {
        @furthest.sample == sample
      } else {
        is_right_final(@furthest.sample, old self, sample)
      }
  } else {
    @peaks.highest == old @peaks.highest and @furthest.sample == old @furthest.sample
  }

  // A burr is forgotten for good once the bolt runs free. Nothing is once it's seen to seat.
  claim if reading is some(sample) {
    highest = max(old @peaks.clamping, sample.torque)
    @peaks.clamping == highest or (@seat() is none and @peaks.clamping == sample.torque)
  } else {
    @peaks.clamping == old @peaks.clamping
  }

  claim if reading is some(sample) and @seat() is none and is_turning(@stage) {
    sample.torque > @recipe.free_torque or @peaks.clamping == sample.torque
  }

  // A bolt can't pull the spindle forward before it seats, or while the play is taken up. This
  // covers a sample that has turned further than flicker could, and a test covers slower spindles.
  spec pulls_forward = reading is some(sample)
    and old @stage is :starting | :running_down | :taking_up
    and sample.torque < -(old @recipe).free_torque

  claim if pulls_forward and @sensors.last_angle - old @sensors.last_angle > 2 * encoder_jitter {
    @fault == :bad_reading
  }

  // Any other reading that's in step with the one before is never the cause of a bad reading.
  claim if reading is some(sample)
      and (sample.angle - old @sensors.last_angle).abs() <= @sensors.max_jump {
    @fault != :bad_reading
      or old @fault == :bad_reading
      or (pulls_forward and sample.angle > old @sensors.last_angle)
  }

  claim @sensors.max_jump == old @sensors.max_jump
  claim if reading is some(sample) { @sensors.last_angle == sample.angle }

  // The spindle doesn't come to rest more than the flicker past the sample that's judged.
  claim if @stage is :stopped and @fault is none {
    reading is some(sample) and sample.angle - @furthest.sample.angle <= encoder_jitter
  }

  claim @recipe == old @recipe and @samples_left() < (old self).samples_left()
  claim never panics
  claim never allocates
  claim never frees
  claim terminates

  if is_turning(@stage) { @turn(reading) } else { @wait_for_rest(reading) }
  @command()
}

// Takes a reading while the spindle is driven. A sample counts toward the report even if it isn't
// believed. A backward torque is only blamed on the sensor between backing and tightening.
inline fn Attempt.turn(edit self, reading: Sample?) {
  proved require is_turning(@stage)

  sample = reading else return @lose_sample()
  is_reversed = @sensors.is_reversed(sample, @recipe) and @stage is not (:backing | :tightening)
  is_believable = not is_reversed and not @sensors.has_jumped(sample)
  @sensors.add(sample)
  @peaks.add(sample)
  if @stage is :backing | :taking_up {
    @furthest.move_to(sample)
  } else {
    @furthest.follow_driven(sample)
  }

  if not is_believable { return @brake_for(:bad_reading) }
  if @turning_samples == 0 { return @brake_for(:timed_out) }
  @turning_samples -= 1
  if @stage is :backing { return @back(sample) }
  if @stage is :taking_up { @wind_up(sample) } else { @go_forward(sample) }
}

// Brakes for a sample that's lost while the spindle is driven.
fn Attempt.lose_sample(edit self) {
  proved require is_turning(@stage)

  loss: Loss = if @stage is :backing { :backing } else { :going_forward }
  @brake_for(:bad_reading)
  @sensors.skip(was_driven: true)
  @evidence.lose_sample(loss, @furthest.sample, @approach, @knees, @recipe)
}

// Takes the news that the last command failed, so that the spindle may be doing anything.
pub fn Attempt.lose_command(edit self) {
  claim not is_turning(@stage) and @fault is some(fault) and fault.blames_spindle()

  @brake_for(:command_failed)
}

// Counts an operation that ran out its time. The braking limit is otherwise counted in samples, and
// a spindle that has gone silent would hold the caller for a whole wait on each of them.
pub fn Attempt.count_late_wait(edit self) {
  proved require not is_turning(@stage)

  if @late_waits == 0 { @give_up() } else { @late_waits -= 1 }
}

// Ends the attempt, though the spindle hasn't been seen at rest.
fn Attempt.give_up(edit self) {
  proved require not is_turning(@stage)

  @evidence.add_trouble()
  @stage = :stopped
}

fn Attempt.back(edit self, sample: Sample) {
  proved require @stage is :backing and sample.torque <= @peaks.clamping

  if @approach.is_stuck(sample) { return @brake_for(:stuck) }
  @follow_unseated(sample)
  if sample.angle <= @approach.back_to {
    @stage = :starting
    @approach.started_at = sample.angle
    @recorded_at = sample.angle
    @averager = Averager.new(sample.angle)
  }
}

inline fn Attempt.go_forward(edit self, sample: Sample) {
  proved require @stage is :starting | :running_down | :tightening and @has_room_for(1)
  proved require sample.torque <= @peaks.clamping and sample.angle <= @furthest.sample.angle

  @follow(sample)
  if @fault_at(sample) is some(fault) { return @brake_for(fault) }
  if @knees.seated_at is not none {
    @stage = if @ends_step(sample) { :braking } else { :tightening }
  } else {
    @follow_unseated(sample)
    if @approach.travel(sample) >= @recipe.start_angle { @stage = :running_down }
  }
}

// Takes a sample without a fault, from a bolt that hasn't been seen to seat.
fn Attempt.follow_unseated(edit self, sample: Sample) {
  proved require @knees.seated_at is none and sample.torque <= @peaks.clamping

  @peaks.forget_burr(sample, @knees, @recipe)
  @evidence.follow_driven(sample, @recipe)
}

// Takes a later step's sample while the spindle is driven and hasn't come to the bolt's load. The
// socket's play and wind-up go into the curve, but say nothing of the bolt's slope or angle.
inline fn Attempt.wind_up(edit self, sample: Sample) {
  proved require @stage is :taking_up and @has_room_for(1)
  proved require sample.torque <= @peaks.clamping and sample.angle <= @furthest.sample.angle

  @look_for_load(sample)
  if @fault is not none { return }
  if @stage is :taking_up and @averager.add(sample, @recipe.point_spacing) is some(point) {
    @record(point)
  }

  if sample.torque > @recipe.torque.max { return @brake_for(:torque_high) }
  if @ends_step(sample) { @stage = :braking }
}

// A later step's angle and slope begin at the sample that takes up the load.
fn Attempt.look_for_load(edit self, sample: Sample) {
  proved require @stage is :taking_up | :braking and @fault is none and @take_up?.at is none

  edit take_up = @take_up else return
  match take_up.follow(sample, is_turning(@stage), @recipe) {
    :waiting => {}
    :loosened => @brake_for(:loosened)
    :taken_up => {
      if @stage is :taking_up { @stage = :tightening }
      @averager = Averager.new(sample.angle)
      @knees.take_up(sample)
    }
  }
}

// For a bolt that has seated. Yield ends a step to a torque too, and the report then rejects it.
fn Attempt.ends_step(self, sample: Sample) -> Bool {
  has_yielded = @knees.ending == :yielded
  match @goal {
    :to_torque(torque) => has_yielded or sample.torque >= torque
    :by_angle(angle) => @take_up?.at is some(start) and sample.angle - start >= angle
    :to_yield => has_yielded
  }
}

// Notes a fault, and puts the brake on unless it's on already.
fn Attempt.brake_for(edit self, fault: Fault) {
  @fault = prevailing(@fault, fault)
  @evidence.add_trouble()
  if is_turning(@stage) { @stage = :braking }
}

// Passes a sample of a bolt that's going forward through the averager, to the slope and the curve.
fn Attempt.follow(edit self, sample: Sample) {
  proved require @has_room_for(1) and sample.torque <= @peaks.highest
  proved require @stage is not (:backing | :taking_up) and @evidence.lone_loss is none

  point = @averager.add(sample, @recipe.point_spacing) else return
  prove point.torque <= @peaks.highest
  @knees.add(point, @recipe)
  @record(point)
}

inline fn Attempt.record(edit self, point: Sample) {
  proved require @recorder.offered + @turning_samples + @braking_samples < max_samples

  gap = if @knees.is_free { free_gap } else { loaded_gap }
  if point.angle - @recorded_at >= gap * @recipe.point_spacing or @recorder.offered == 0 {
    @recorder.offer(point)
    @recorded_at = point.angle
  }
}

// The first fault that a sample shows, on a bolt that's driven forward. Limits are tested on each
// raw sample, since a jammed spindle makes no points.
inline fn Attempt.fault_at(self, sample: Sample) -> Fault? {
  if @knees.ending == :stripped { return :stripped }
  if @approach.is_loaded_early(sample, @recipe) and @take_up is none { return :crossed }
  if @seat() is some(seat) {
    if sample.angle - seat > @recipe.angle.max { return :angle_high }
  } else if @approach.rundown_fault(sample, @knees, @recipe) is some(fault) {
    return fault
  }

  if sample.torque > @recipe.torque.max { :torque_high } else { none }
}

// Takes a reading under the brake.
inline fn Attempt.wait_for_rest(edit self, reading: Sample?) {
  proved require @stage is :braking

  sample = reading else {
    @sensors.skip(was_driven: false)
    return @wait_blind()
  }

  has_jumped = @sensors.has_jumped(sample)
  reached = @furthest.sample.angle
  @sensors.add(sample)
  @peaks.add(sample)
  @furthest.follow_braking(sample)
  if has_jumped { return @wait_blind() }

  @evidence.follow_braking(sample, @approach, @recipe)
  if @standstill.observe(sample.angle) and not @furthest.is_in_doubt() {
    @stage = :stopped
    if @fault is none and edit @take_up is some(take_up) {
      take_up.finish(@goal, @furthest.sample, @recipe)
    }
  } else if @braking_samples > 0 {
    @braking_samples -= 1
    if @fault is none and @furthest.sample.angle > reached { @follow_braking(sample) }
  } else {
    @brake_for(:brake_failed)
    @give_up()
  }
}

// A reading that's lost, or can't be believed, still uses up some of the braking limit.
fn Attempt.wait_blind(edit self) {
  proved require @stage is :braking

  @brake_for(:bad_reading)
  if @braking_samples > 0 { @braking_samples -= 1 } else { @give_up() }
}

// A fast or late spindle turns the bolt far under the brake, and it may yield or strip there. The
// slope follows the final sample, since the latest may be of an idle spindle that has flickered.
fn Attempt.follow_braking(edit self, sample: Sample) {
  proved require @stage is :braking and @fault is none and @has_room_for(1)

  if @take_up is some(take_up) and take_up.at is none { return @look_for_load(sample) }
  @follow(@furthest.sample)
  if @knees.ending == :stripped { @brake_for(:stripped) }
}

fn Attempt.command(self) -> Command {
  match @stage {
    :backing => :backward(@recipe.finding_speed)
    :starting => :forward(@recipe.finding_speed)
    :running_down if @knees.is_known_free() => :forward(@recipe.rundown_speed)
    :running_down | :taking_up | :tightening => :forward(@recipe.tightening_speed)
    :braking | :stopped => :brake
  }
}

pub fn Attempt.report(self, position: Str) -> Report {
  proved require @stage is :stopped

  claim result.position == position and result.recipe == @recipe
  claim result.curve.size <= max_curve_size and result.evidence == @evidence
  claim result.measured.final == @furthest.sample and result.measured.peak_torque == @peaks.highest
  claim result.measured.seated_at == @seat()
  claim if @seat() is not none { result.measured.clamping_peak() == @peaks.clamping }
  claim result.step == @number and result.measured.taken_up_at == @take_up?.at
  claim if @take_up?.earlier is some(earlier) {
    goes_on_from(result.measured, earlier)
  } else {
    result.measured.loaded_at == @knees.loaded_at
  }

  spec at_rest = if @fault is none { @knees.at_rest(@furthest.sample, @recipe) } else { @knees }

  claim if @take_up?.earlier.yielded_at is none { result.measured.yielded_at == at_rest.yielded_at }
  claim if at_rest.ending == :stripped { result.verdict is :rejected(_) }
  claim if @fault is some(fault) {
    is_rejected_for(result.verdict, fault, result.measured, @recipe)
  }

  knees = if @fault is none { @knees.at_rest(@furthest.sample, @recipe) } else { @knees }
  var measured = Measurements {
    started_at: i32(@approach.started_at),
    loaded_at: @knees.loaded_at,
    seated_at: @knees.seated_at,
    yielded_at: knees.yielded_at,
    final: @furthest.sample,
    peak_torque: @peaks.highest,
    peak_after_burr: @peaks.after_burr(@knees),
  }

  if @take_up is some(take_up) { measured = take_up.join(measured, @recipe) }
  findings = Findings { recipe: @recipe, step: @number, fault: @fault, measured, knees }
  Report.new(position, findings, @recorder.curve(@furthest.sample), @evidence)
}
