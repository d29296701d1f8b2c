# Notes

## Open questions
None.

## Rules that must always hold
README.md gives the limits within which these hold of the real bolt.

1. A bolt passes only after all its steps, when both its torque and its whole angle after seating are within its recipe, measured from the true seat and counting what the spindle added while it braked, and it wasn't loaded further ahead of its seat than the recipe allows.
2. An attempt never passes if it lost a sample, or its thread was seen to cross or strip, even while the spindle slowed or braked.
3. A bolt that has seated or yielded is never turned back or retried automatically.
4. A part is released only when every listed position has its own passing result.
5. The brake goes on at the first reading that's lost or over the recipe's limits. However an operation fails, the last command sent to a spindle that was started is the brake, so it's never left running.
6. Every sample takes a small, fixed amount of work, however long the bolt has been turning.
7. Flicker of up to 0.05° doesn't change a verdict, or make the reported torque that of an idle spindle.
8. No bolt is said to have yielded at or under its recipe's `safe_torque`.
9. No bolt is given a step while any bolt on its part lacks an earlier one, and a step that's done is never run again on the same bolt.
10. Every attempt has its own report, and a request makes at most one more attempt than the recipe has retries.

## Other rules

Parts and recipes:
- A part needs at least one position, and no name may be listed twice. Replacing a bolt that had passed withdraws its pass. A released part can't be changed, though releasing it again succeeds.
- A part and its reports are kept in memory, for the caller to save. After a restart, finding the thread rejects its tight bolts as `stuck`.
- Both ends of a recipe's ranges are inside them, and exactly the seating allowance is fine. A negative allowance is a bad recipe.
- Time limits are for each attempt, and go up to an hour. Readings go up to 4,000 N·m and 1,000 turns, and sample rates from 100 Hz to 1 MHz. Those keep the arithmetic within 64 bits.

Which fault wins:
- A spindle's fault replaces the bolt's own, even under the brake. A brake command that fails is such a fault, even if the next one works. A failed command doesn't replace an earlier fault of the spindle's.
- Otherwise the fault that put the brake on stands. With none, the order is `loosened` or `stripped`, `yielded`, the allowance's `crossed`, the torque, the angle, and last `seat_unclear`. So a joint that's far too stiff may be rejected for its angle or torque.
- The allowance is only judged once the spindle has stopped, so a thread that bound is tightened first, and then called `crossed`.

Before the seat:
- The rundown speed is only used once the bolt has run free for 16 points. If it seats before then, its free-running torque is taken from its second point. One that's loaded even then has its seat put up to 2.5° late.
- Before the earliest seating angle, one sample over `free_torque` means a crossed thread, even if it's the start of a gradual seating. If that sample also makes the bolt look seated, it isn't retried.
- After that angle, a load that isn't steep means a crossed thread, with no retry, once it's over `safe_torque`, or has stayed over `free_torque` for longer than the recipe's highest angle. A gasket that takes longer to crush needs a higher `free_torque`.
- A load was a burr's once a sample is back within `free_torque`, or the slope isn't steep.
- A retry turns back by `back_angle` and all that the request has left turned in, and may use up to `safe_torque` for that. But until an attempt has gone forward and the bolt has run free, it only turns back by `back_angle`, with `free_torque`, and counts its rundown from there.
- If a cancel comes while the socket is being put on for a lost sample's retry, the request may fail with `no_socket`, and not `bad_reading`.

Seating and yield:
- The slope is fitted to 16 points. Seating and yield each have to last for 16 points, so a shorter burr or slip is ignored, unless it loses a quarter of the torque or is a lasting drop that's long enough to look like stripping.
- Of several straight parts, as behind a gasket, the one that gains the most torque places the seat. One that's only straight once its ripple is averaged out counts for two thirds of its gain. A bolt that's stopped before then reports the seat as it stood.
- A level stretch at or under `safe_torque` is measured by how far it sets the curve back. To be sure of those of 24 point spacings, one of 22 counts too. Two shorter slips only add up if there's no straight step of the curve between them, which takes 12 to 24 point spacings.
- Yield is judged against the slope of the straight part, or half of the steepest slope that lasted for about 36 point spacings, if that's more.
- A curve that flattens at or under `safe_torque` can't yield until its slope has recovered, even if it creeps past that torque meanwhile, or a new step begins.
- Any other flattened slope is yield once it has stopped falling. It has to hold for as long as it would take, at the pace at which it flattened, to lose twice what it has left, and at least a quarter of the straight part's slope. That time starts afresh only if the slope recovers for 16 points.

Later steps:
- A step to a torque ends at the first reading that has it, even if the load hasn't been taken up. The next step takes up the load of the last one that turned the bolt.
- Yield is judged against the straight part that earlier steps found, and the slope is watched afresh from where the load was taken up. No window spans two steps, so a slope that was on its way to flattening is taken to have fallen for 16 point spacings more. A yield that began too late to be seen is placed near the start of the step that sees it.
- A report repeats the seat, the load's start and any yield point, in its own angles. It leaves the yield point out if that attempt stayed at or under `safe_torque`.

Readings and braking:
- An angle that moves twice as fast as the recipe's top speed has jumped, once flicker is allowed for. The reading after a sample that's lost while the spindle is driven may be twice as far on as any other.
- After turning back, a spindle is only turning forward, so that its sensor can look reversed, once it has gained more than 0.1°.
- The torque that's judged is the one at the furthest angle. Under the brake, a sample that has lost over 5% of the torque isn't the furthest unless it's more than 0.1° further, or the spindle stays more than 0.05° further for 10 ms and 16 samples. If the braking limit runs out first, that's `brake_failed`. A smaller loss counts once the bolt has turned 0.1° to 0.4° with it.
- Under the brake, the slope, the seat and the stored curve follow the furthest sample, unless the attempt has a fault already. A curve that flattened where its points were over two spacings apart, and is still flat when the spindle stops, is judged there and then. It's stripped if its slope is falling, and has otherwise yielded.
- The spindle is at rest after 10 ms within 0.05° of one reading, or 20 ms within 0.1°. That takes twice as long if the recipe has a speed of 2 rpm, and three times at 1 rpm.
- Once the brake is on, a cancel doesn't interrupt the wait for rest, for up to 5 s. The driver gives up on a spindle when its late answers have used up the recipe's braking limit, which at 250 ms is the fourth of them.
