# Notes

## Open questions
None.

## Rules that must always hold
1. A bolt passes only after all its steps, when both its torque and its whole angle after seating are within its recipe, measured from the true seat and counting what the spindle added while it braked, and it wasn't loaded further ahead of its seat than the recipe allows.
2. A bolt that has seated or yielded is never turned back or retried automatically.
3. A part is released only when every listed position has its own passing result.
4. The brake goes on at the first reading that's over the recipe's limits, and the spindle is never left running. However an operation fails, the last command sent to a spindle that was started is the brake.
5. Every sample takes a small, fixed amount of work, however long the bolt has been turning.
6. A thread that's seen to cross or strip never passes. One that strips while the spindle slows or brakes is judged like any other.
7. Flicker of up to 0.05° doesn't change a verdict, or make the reported torque that of an idle spindle.
8. No bolt is said to have yielded at or under its recipe's `safe_torque`.
9. No bolt is given a step while any bolt on its part lacks an earlier one, and a step that's done is never run again on the same bolt.
10. The brake goes on at a lost sample, and the attempt that lost it never passes.
11. Every attempt has its own report, and a request makes at most one more attempt than the recipe has retries.

## Other rules
README.md gives the limits within which the rules above hold of the real bolt.
- A recipe has up to four steps: rising ones to a torque, and then either ones by an angle or one to yield. Without any, it has one step, to yield.
- A step to a torque ends at the first reading at or over it once the bolt has seated, and rejects a bolt that yields, even after that reading. A step by an angle may go through yield, but not through a falling curve.
- Under the brake, the slope, the seat and the stored curve go on following the furthest sample, unless the attempt has a fault already.
- A curve that flattened where its points were over two spacings apart, and is still flat when the spindle stops, is judged there and then. It's stripped if its slope is falling, and has otherwise yielded.
- The recipe's highest torque and angle stop every step, and its lowest are judged only after the last. Time limits are for each attempt.
- Only the first step finds the thread, is retried, and places the seat. A later one only turns forward, at the tightening speed.
- A later step's angle counts from the first reading with nine tenths of the bolt's load, which is the final torque of the last step that turned it. The bolt is `loosened` if that reading is further than the take-up, or hasn't come by then.
- A step to a torque ends at that reading even if the load hasn't been taken up, as when the step before overshot. Unless the spindle takes up the load as it brakes, it then adds no angle, and nor does a step that's `loosened`.
- Nor does a step add an angle if neither its torque nor its final one is over the load, and it stopped within 16 point spacings of taking that up. Later steps go on as they would without any such step.
- A later step judges yield against the straight part that earlier ones found, and watches the slope afresh from where it took up the load. No window spans two steps, so a slope that was on its way to flattening is taken to have fallen for 16 point spacings more. A yield that began too late to be seen is placed near the start of the step that sees it.
- A later report repeats the seat, the load's start and any yield point, in its own angles. It leaves the yield point out if that attempt stayed at or under `safe_torque`.
- A rejected bolt keeps the steps that it had done, so it holds back the rounds after the one that it failed in, but not that one. A replaced bolt starts again at its first step.
- A curve that flattens before it's seen to seat is `crossed`, with no retry, if it lasts for the highest angle or passes `safe_torque` before it's steep again.
- Two things are retried automatically, and share the recipe's retries: a thread that crossed before the bolt could have seated, and one sample that was lost while the spindle was driven. Neither is if the torque was ever high enough to stretch the bolt, or was over `free_torque` before the bolt had run free. It has run free once it's been driven, with no load, more than `take_up` either way from where an attempt began.
- A lost sample isn't retried in a later step, or if the bolt may have seated, even under the brake. Past the earliest seating angle, that's a steep slope at the loss, or a torque over `free_torque` from the reading before it on. While backing, it's a torque that would have been `stuck`.
- The reading after a sample that's lost while the spindle is driven may be twice as far on as any other. One that's further has jumped, as it may if the spindle ran on during a late read.
- A retry turns back by `back_angle` and all that the request has left turned in. It may use up to `safe_torque` for that. But until an attempt has gone forward and the bolt has run free, it only turns back by `back_angle`, with `free_torque`, and counts its rundown from there.
- A request that's canceled before a lost sample's retry begins fails with `bad_reading`. If the cancel comes while the socket is being put on, it may fail with `no_socket` instead.
- A part and its reports are kept in memory, for the caller to save. After a restart, finding the thread rejects its tight bolts as stuck. With a `back_angle` of 0 they're nudged forward instead, and rejected as crossed with no retry.
- Both ends of a recipe's ranges are inside them. The torque that's judged is the one at the furthest angle, and the peak must not be over the range either.
- The seating angle is where the straight part of the curve, extended back, meets the torque of free running. If there are several straight parts, as behind a gasket, it's the one that gains the most torque. One that's only straight once its ripple is averaged out counts for two thirds of its gain. A bolt that's stopped before then reports the seat as it stood.
- `seat_unclear` is judged once a first step has stopped, and only if it has no other fault. So a joint that's far too stiff may be rejected for its angle or torque instead.
- A load before the bolt is seen to seat was a burr's once a sample is back within `free_torque`, or the slope isn't steep. It then neither meets a step's torque nor begins a fall, but counts against the highest torque and `safe_torque`.
- A level stretch at or under `safe_torque` is measured by how far it sets the curve back. To be sure of those of 24 point spacings, one of 22 counts too. Two shorter slips only add up if there's no straight step of the curve between them, which takes 12 to 24 point spacings.
- The rundown speed is only used once the bolt has run free for 16 points. If it seats before then, its free-running torque is taken from its second point. One that's loaded even then has its seat put up to 2.5° late.
- The slope is fitted to 16 points. Seating and yield each have to last for 16 points, so a shorter burr or slip is ignored, unless it loses a quarter of the torque or is a lasting drop that's long enough to look like stripping. A bolt that yields sharply turns about 35 point spacings past its yield point.
- Yield is judged against the slope of the straight part, or half of the steepest slope that lasted for about 36 point spacings, if that's more.
- A curve that flattens at or under `safe_torque` can't yield until its slope has recovered, even if it creeps past that torque meanwhile.
- Any other flattened slope is yield once it has stopped falling. It has to hold for as long as it would take, at the pace at which it flattened, to lose twice what it has left, and at least a quarter of the straight part's slope. That time starts afresh only if the slope recovers for 16 points.
- Before the earliest seating angle, one sample over `free_torque` means a crossed thread, even if it's the start of a gradual seating. If that sample also makes the bolt look seated, it isn't retried.
- After that angle, a load that isn't steep means a crossed thread once it's over `safe_torque`, or has stayed over `free_torque` for longer than the recipe's highest angle. A gasket that takes longer to crush needs a higher `free_torque`.
- The seating allowance is judged once the spindle has stopped, so a thread that bound is tightened as any other, and then called crossed. Exactly the allowance is fine, and a negative one is a bad recipe. It replaces a fault of torque or angle, but not stripping, `yielded`, a timeout or a spindle's fault.
- A rejected position stays closed until its bolt is replaced, whatever the fault. Replacing a bolt that had passed withdraws its pass.
- A part needs at least one position, and no name may be listed twice. A released part can't be changed.
- An angle that moves twice as fast as the recipe's top speed is a bad reading, once flicker is allowed for. The spindle is at rest after 10 ms within 0.05° of one reading, or 20 ms within 0.1°. That takes twice as long if the recipe has a speed of 2 rpm, and three times at 1 rpm.
- A torque below minus `free_torque` is a bad reading while a bolt that hasn't seated is driven forward and turning forward, and while a later step takes up the load. After turning back, it's only turning forward once it has gained more than 0.1°, so that flicker doesn't count.
- An angle may flicker by 0.05° either way. So under the brake, a sample that has lost over 5% of the torque isn't the furthest unless it's more than 0.1° further, or the spindle stays more than 0.05° further for 10 ms and 16 samples. If the braking limit runs out first, that's `brake_failed`. A smaller loss counts once the bolt has turned 0.1° to 0.4° with it.
- A spindle's fault under the brake replaces the bolt's own, and rules out a retry, as a second lost sample does. A brake command that fails is such a fault, even if the next one works. A failed command doesn't replace an earlier fault of the spindle's.
- Once the brake is on, a cancel doesn't interrupt the wait for rest, for up to 5 s. The driver gives up on a spindle when its late answers have used up the recipe's braking limit, which at 250 ms is the fourth of them.
- Readings go up to 4,000 N·m and 1,000 turns, sample rates from 100 Hz to 1 MHz, and time limits up to an hour. Those keep the arithmetic within 64 bits.
