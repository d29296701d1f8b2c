// Says when a bolt may be retried, and how the retry begins.
//
// Two things are retried: a thread that crossed before the bolt could have seated, and one lost
// sample. An attempt gathers `Evidence` as it runs, and `allows_retry` decides from that.
import ../spindle { Sample }
import ./approach { Approach }
import ./knees { Knees }
import ./measurements { Measurements }
import ./recipe { Recipe }
import ./verdict { Verdict }

// Which way the bolt was being driven when a sample was lost.
pub type Loss = backing | going_forward

pub type Evidence {
  // Whether the bolt has turned with no load for longer than the socket's play could account for,
  // in this attempt or an earlier one. Until then it may be snug already.
  pub readonly has_run_free: Bool = false,

  // The lost sample that put the brake on. There's none once anything else has gone wrong with the
  // spindle, or if the bolt may have seated.
  pub readonly lone_loss: Loss? = none,
}

Evidence is Equal

pub fn Evidence.new(start: Start) -> Evidence { Evidence { has_run_free: start.has_run_free } }

// Whether the driver may back the bolt out and try again by itself. Yield shows a few degrees late,
// so it's not enough that none was seen: the bolt must never have carried a load. One that binds
// before it has run free isn't crossed, but was snug already.
pub fn Evidence.allows_retry(
  self,
  verdict: Verdict,
  measured: Measurements,
  recipe: Recipe,
) -> Bool {
  has_crossed_early = verdict == :rejected(:crossed) and measured.travel() < recipe.rundown.min
  (has_crossed_early or @lone_loss is not none)
    and measured.seated_at is none
    and measured.yielded_at is none
    and measured.peak_torque <= recipe.safe_torque
    and (@has_run_free or measured.peak_torque <= recipe.free_torque)
}

// Takes a sample of a bolt that's being driven, and hasn't seated.
pub fn Evidence.follow_driven(edit self, sample: Sample, recipe: Recipe) {
  if sample.torque <= recipe.free_torque and sample.angle.abs() > recipe.take_up {
    @has_run_free = true
  }
}

// Takes the loss that has put the brake on, and the furthest sample before it.
pub fn Evidence.lose_sample(
  edit self,
  loss: Loss,
  furthest: Sample,
  approach: Approach,
  knees: Knees,
  recipe: Recipe,
) {
  is_unseated = knees.seated_at is none
    and (knees.is_free or approach.is_too_soon_to_seat(furthest, recipe))
    and is_loose(furthest, loss, approach, recipe)
  @lone_loss = if is_unseated { loss } else { none }
}

// A bolt can seat while the spindle brakes from its rundown, when only its torque shows that.
pub fn Evidence.follow_braking(edit self, sample: Sample, approach: Approach, recipe: Recipe) {
  if @lone_loss is some(loss) and not is_loose(sample, loss, approach, recipe) { @lone_loss = none }
}

// Takes the news that something else has gone wrong, so that a lost sample is no longer alone.
pub fn Evidence.add_trouble(edit self) { @lone_loss = none }

// Whether a bolt that hasn't seated could give this torque, on a sensor that isn't reversed.
fn is_loose(sample: Sample, loss: Loss, approach: Approach, recipe: Recipe) -> Bool {
  match loss {
    :backing => not approach.is_stuck(sample)
    :going_forward =>
      sample.torque.abs() <= recipe.free_torque or approach.is_loaded_early(sample, recipe)
  }
}

// How the bolt stands as an attempt begins: whether an earlier one has run it forward freely, and
// if so, how far it has been left turned in.
pub data Start { has_run_free: Bool = false, depth: Int = 0 }

// A retry backs the bolt out first. A crossed thread takes some torque for that, which is only
// allowed if the bolt can't be snug.
pub fn Start.approach(self, recipe: Recipe) -> Approach {
  Approach {
    back_to: -(recipe.back_angle + @depth),
    back_torque: if @has_run_free { recipe.safe_torque } else { recipe.free_torque },
  }
}

// How the bolt stands after an attempt that began like this. One that was cut short while backing
// hasn't run it forward, and has only undone some of the depth that it began with.
pub fn Start.after(self, evidence: Evidence, measured: Measurements) -> Start {
  if evidence.lone_loss == :backing {
    if @has_run_free {
      Start { ..self, depth: max(@depth + measured.travel(), 0) }
    } else {
      Start {}
    }
  } else if evidence.has_run_free {
    Start { has_run_free: true, depth: measured.travel() }
  } else {
    Start {}
  }
}
