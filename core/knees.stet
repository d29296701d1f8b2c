// Finds the two knees of a tightening curve in the sliding slope: seating, where the slope rises,
// and yield, where it falls again.
//
// A knee only counts once the slope has stayed on its far side for a whole window, so that a burr
// or a slip in the friction isn't taken for one.
import ../spindle { Sample, Torque, degree }
import ./averager { max_samples }
import ./descent { Descent, is_falling, is_flattened, slope_margin }
import ./fit { Fit, Slope, slope_of, slope_span, window_size }
import ./flattening { Flattening }
import ./recipe { Recipe }
import ./straight { Straight, meets_drag }

pub type Ending = yielded | stripped

pub type Knees {
  fit: Fit = Fit.new(),

  // Whether the latest points show the bolt turning with no sign of a load.
  pub readonly is_free: Bool = true,

  // The seat may move after it's first found, as more of the curve comes in. It and `loaded_at`
  // only mean something in a bolt's first step, since each step has its own zero of angle.
  pub readonly seated_at: i32? = none,
  pub readonly straight: Straight = Straight.new(0, 0),

  // A bolt that has yielded may go on to strip, and keeps its yield point.
  pub readonly ending: Ending? = none,
  pub readonly yielded_at: i32? = none,

  // Until the bolt is seen to seat, how many points in a row have had a steep window.
  steep_points: Streak = 0,

  // The torque that the bolt took while it last ran free, with a level curve. It starts as the
  // second point's, since the first may hold samples from before the bolt went forward.
  drag: Torque = 0,
  first_points: u8 = 0,

  // The last point that wasn't over the recipe's `free_torque`, how many have come since, and
  // whether the curve has climbed from there at the slope of clamping.
  pub readonly last_unloaded: Sample? = none,
  loaded_points: Streak = 0,
  has_climbed: Bool = false,

  // Where the curve last rose above `free_torque`, and its first point after that.
  pub readonly loaded_at: i32? = none,
  first_loaded: Sample? = none,

  // These four are kept from seating on.
  highest_torque: Torque = 0,
  straight_slope: Slope = 0,
  descent: Descent = Descent.new(),
  flattening: Flattening = Flattening.new(),
}
  claim if @ending == :yielded { @yielded_at is not none }
  claim if @yielded_at is not none { @seated_at is not none and @ending is not none }
  claim if @flattened_at() is not none { @seated_at is not none }
  claim if @seated_at is not none { @straight_slope > 0 and not @is_free }
  claim if @seated_at is not none or @loaded_points > 0 { @loaded_at is not none }

Knees is Equal

type Streak = Int where 0 <= it <= window_size

pub fn Knees.new() -> Knees {
  claim result.seated_at is none and result.ending is none

  Knees {}
}

// A later step may have too little of the straight part to measure, and begins with the socket's
// much steeper wind-up. So it's judged against the slope that's known, through a fresh window.
pub fn Knees.for_next_step(self, recipe: Recipe) -> Knees {
  claim result.seated_at == @seated_at and result.ending is none and result.straight.pending() == 0
  claim result.last_unloaded == @last_unloaded

  var straight = @straight
  straight.restart(0)
  Knees {
    ..self,
    fit: Fit.new(),
    straight,
    ending: none,
    yielded_at: none,
    descent: @descent.for_next_step(@straight_slope, recipe),
    flattening: @flattening.for_next_step(),
  }
}

// Begins a later step's curve, at the sample that took up the load.
pub fn Knees.take_up(edit self, sample: Sample) {
  @straight.restart(sample.angle)
  @highest_torque = sample.torque
}

// Whether it's safe to go fast. A load isn't looked for until the fit's window is full.
pub fn Knees.is_known_free(self) -> Bool { @is_free and @fit.is_full }

// Whether the slope is that of a bolt that's clamping. When points are far apart, a bolt is loaded
// within a few of them, while the fit's window is still mostly free running. So the climb counts
// too.
pub fn Knees.is_steep(self, recipe: Recipe) -> Bool {
  @has_climbed or (@fit.slope() is some(slope) and slope >= slope_of(recipe.seating_slope))
}

// For a bolt that hasn't been seen to seat, whether the window is steep, so that it soon may be.
pub fn Knees.may_be_seating(self) -> Bool { @steep_points > 0 }

// Where the slope fell to the recipe's share of the straight part's, unless it has recovered, or
// that was at a torque too low to stretch the bolt.
pub fn Knees.flattened_at(self) -> i32? { @flattening.knee()?.angle }

// However a joint seats, its curve is never under the line of its straight part until it yields. So
// a line that passes well over either point where the load began was drawn through a later bend,
// and puts the seat too early. This only means something in a bolt's first step.
pub fn Knees.is_seat_unclear(self, recipe: Recipe) -> Bool {
  @passes_over(@last_unloaded, recipe.free_torque)
    or @passes_over(@first_loaded, recipe.free_torque)
}

// Whether the line that placed the seat is more than `margin` over this point.
fn Knees.passes_over(self, point: Sample?, margin: Torque) -> Bool {
  seat = @seated_at else return false
  Sample { angle, torque } = point else return false
  slope = @straight.seat_slope() else @straight_slope
  i128(angle - seat) * slope > i128(torque + margin - @straight.drag) * slope_span
}

// Takes the next point. Once the thread has stripped, further points are ignored. It has one
// caller, and a call would add about 25 instructions to each point.
pub inline fn Knees.add(edit self, point: Sample, recipe: Recipe) {
  proved require recipe.seating_slope > 0
  proved require if @last_unloaded is some(foot) { foot.torque <= recipe.free_torque }
  require @straight.pending() < max_samples

  // The load begins afresh whenever the curve rises above `free_torque`, on the line between the
  // points to either side. If the very first point is loaded, it begins there.
  spec is_loaded = point.torque > recipe.free_torque

  claim if old @ending != :stripped {
    (@loaded_points > 0) == is_loaded
      and @last_unloaded == if is_loaded { old @last_unloaded } else { some(point) }
  }

  claim if old @ending != :stripped and old @loaded_points == 0 and is_loaded {
    @loaded_at is some(start)
      and if @last_unloaded is some(foot) {
        meets_drag(
          start,
          point,
          recipe.free_torque,
          point.torque - foot.torque,
          point.angle - foot.angle,
        )
      } else {
        start == point.angle
      }
  } else {
    @loaded_at == old @loaded_at
  }

  // The seat is first placed under load, once the window is steep. It's the straight part's, or on
  // the window's line if there's none yet.
  claim if old @seated_at is none and @seated_at is some(seat) {
    point.torque > recipe.free_torque
      and @fit.slope() is some(slope)
      and slope >= slope_of(recipe.seating_slope)
      and if @straight.seat is some(straight_seat) {
        seat == straight_seat
      } else {
        meets_drag(seat, @fit.center(), @drag, slope, slope_span)
      }
  }

  // From then on it follows the straight part's, and the search for that is never begun afresh.
  claim if old @seated_at is not none {
    @seated_at is not none
      and @seated_at
        == if old @ending != :stripped {
          @straight.seat else old @seated_at
        } else {
          old @seated_at
        }
      and @straight.drag == old @straight.drag
      and @straight.score >= old @straight.score
      and (@straight.seat == old @straight.seat or @straight.score > old @straight.score)
  }

  claim if old @ending == :stripped { identical(self, old self) }
  claim if old @yielded_at is not none { @yielded_at == old @yielded_at }

  // After seating, a point that has lost a quarter of the highest torque means a stripped thread.
  claim if old @seated_at is not none and old @ending != :stripped {
    @highest_torque == max(old @highest_torque, point.torque)
      and (4 * point.torque >= 3 * @highest_torque or @ending == :stripped)
  }

  // Yield is never found while the curve is still steep, or while it's falling.
  claim if @yielded_at != old @yielded_at {
    @fit.slope() is some(slope)
      and @straight_slope == (@straight.slope() else old @straight_slope)
      and 100 * slope <= recipe.yield_percent * @straight_slope
      and 20 * slope >= -@straight_slope
  }

  // Nor is it found, or its point placed, at a torque that can't stretch the bolt.
  claim if @yielded_at != old @yielded_at {
    point.torque > recipe.safe_torque and @yielded_at == @flattened_at()
  }

  claim if @flattened_at() != (old self).flattened_at() and @flattened_at() is some(angle) {
    angle == @fit.center().angle and @fit.center().torque > recipe.safe_torque
  }

  claim @straight.pending() <= (old @straight).pending() + 1
  claim never panics

  if @ending == :stripped { return }
  @fit.add(point)
  if @first_points < 2 {
    @first_points += 1
    @drag = min(point.torque, recipe.free_torque)
  }

  if @is_free { @straight = Straight.new(point.angle, @drag) } else { @straight.add(point, recipe) }
  @follow_climb(point, recipe)
  if @seated_at is not none {
    @seated_at = @straight.seat else @seated_at
    @watch_for_yield(point, recipe)
  } else if @fit.slope() is some(slope) {
    @watch_for_seating(point, slope, recipe)
  }
}

// A spindle that's slowing from its rundown can stop far past a knee, with too few points since for
// it to count. So a curve that flattened at such a speed is judged by the slope at which it ended.
pub fn Knees.at_rest(self, final: Sample, recipe: Recipe) -> Knees {
  claim identical(result, Knees { ..self, ending: result.ending, yielded_at: result.yielded_at })
  claim if @ending is not none { identical(result, self) }

  // The limits on finding yield are the same as at any point.
  claim if result.yielded_at != @yielded_at {
    result.yielded_at == @flattened_at()
      and final.torque > recipe.safe_torque
      and @fit.slope() is some(slope)
      and 100 * slope <= recipe.yield_percent * @straight_slope
      and 20 * slope >= -@straight_slope
  }

  knee = @flattening.knee() else return self
  if @ending is not none or not knee.is_fast { return self }
  slope = @fit.slope() else return self
  if is_falling(slope, @straight_slope) { return Knees { ..self, ending: :stripped } }
  is_yield = final.torque > recipe.safe_torque and is_flattened(slope, @straight_slope, recipe)
  if is_yield { Knees { ..self, ending: :yielded, yielded_at: knee.angle } } else { self }
}

// Once the whole window is loaded, only the fit counts. Otherwise a thread that bound suddenly
// would go on looking steep for a long way.
fn Knees.follow_climb(edit self, point: Sample, recipe: Recipe) {
  is_loaded = point.torque > recipe.free_torque
  if not is_loaded {
    @last_unloaded = point
  } else if @loaded_points == 0 {
    @loaded_at = i32(@rises_at(point, recipe.free_torque))
    @first_loaded = point
  }

  @loaded_points = if is_loaded { min(@loaded_points + 1, window_size) } else { 0 }
  @has_climbed = 0 < @loaded_points < window_size
    and @last_unloaded is some(foot)
    and (point.torque - foot.torque) * degree >= (point.angle - foot.angle) * recipe.seating_slope
}

// Where the curve passed this torque on its way up to the point. At the rundown's speed, the point
// itself may be degrees further on.
fn Knees.rises_at(self, point: Sample, torque: Torque) -> Int {
  foot = @last_unloaded else return point.angle
  point.angle - (point.torque - torque) * (point.angle - foot.angle) / (point.torque - foot.torque)
}

fn Knees.watch_for_seating(edit self, point: Sample, slope: Slope, recipe: Recipe) {
  proved require recipe.seating_slope > 0 and @seated_at is none and @ending is none
  proved require point.torque <= recipe.free_torque or @loaded_at is not none

  is_steep = slope >= slope_of(recipe.seating_slope)
  is_loaded = point.torque > recipe.free_torque
  @is_free = not is_steep and not is_loaded
  @steep_points = if is_steep { min(@steep_points + 1, window_size) } else { 0 }

  // A joint that seats gradually gains torque long before it's steep, and that isn't drag. In a
  // soft joint a little torque is worth degrees, so the drag is smoothed too.
  center = @fit.center()
  is_level = slope.abs() <= slope_of(recipe.seating_slope) / 10
  if @is_free and is_level {
    gap = min(center.torque, recipe.free_torque) - @drag
    @drag += gap.sign() * gap.abs().ceil_div(8)  // Rounding down would leave it short for good.
  }

  if @steep_points < window_size or not is_loaded { return }

  // Following this window's line back down to the drag gives a seat that's too early if the window
  // holds a bend. So it only stands until the straight part has one.
  @seated_at = @straight.seat else i32(center.angle - (center.torque - @drag) * slope_span / slope)
  @highest_torque = point.torque
  @straight_slope = slope
  @descent.follow(point.angle, slope, slope, recipe)
}

// Whether a torque is so far below an earlier one that the thread or the bolt must have given way.
pub fn has_collapsed(torque: Torque, highest: Torque) -> Bool { 4 * torque < 3 * highest }

fn Knees.watch_for_yield(edit self, point: Sample, recipe: Recipe) {
  proved require @seated_at is not none and @ending != :stripped

  @highest_torque = max(@highest_torque, point.torque)
  if has_collapsed(point.torque, @highest_torque) {
    @ending = :stripped
    return
  }

  // In a later step, the timing of the slope's fall begins once the window is full.
  slope = @fit.slope() else {
    @descent.follow(point.angle, @straight_slope, @straight_slope, recipe)
    return
  }

  // The steepest window won't do here. After a burr, the straight part would look flat beside it.
  @straight_slope = @straight.slope() else @straight_slope
  @descent.follow(point.angle, slope, @straight_slope, recipe)
  if not is_flattened(slope, @straight_slope, recipe) {
    @flattening = Flattening.new()
    return
  }

  @flattening.add(point, @fit.center(), recipe)
  earlier_slope = @flattening.check(slope) else return
  ending = @ending_for(point, slope, earlier_slope, recipe) else return
  if ending is :yielded { @yielded_at = @yielded_at else @flattened_at() }
  @ending = ending
}

// A stripping thread flattens the curve at first, just as yield does. But its slope goes on down
// through zero, while a yielding bolt's settles. Returns none if it's too soon to tell, since the
// slope has moved from what it was half a window earlier, or may still be falling slowly.
fn Knees.ending_for(self, point: Sample, slope: Slope, earlier: Slope, recipe: Recipe) -> Ending? {
  if is_falling(slope, @straight_slope) { return :stripped }
  if @flattened_at() is none { return none }
  is_steady = (i128(earlier) - slope).abs() <= slope_margin(@straight_slope)
  if is_steady and @descent.has_stopped(point.angle, @straight_slope, recipe) {
    :yielded
  } else {
    none
  }
}
