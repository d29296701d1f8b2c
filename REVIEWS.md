# Reviews

The five bugs in these two reviews have since been fixed. The owner has kept their other points as limits.

## 2027-01-09, at a10031b

I imported the package into another program, and compared its reports with what happened to the simulator's bolts. I ran README.md's examples and the demo, and 40,000 random bolts with and without lost samples, over every kind of step, joints of 0.5 to 5 N·m a degree, 1 to 20 kHz, play, flicker and flaws. I also tried restarts on snug bolts, late reads, the gaps that README.md names, a lost sample at 1 MHz and at 990 turns, and a part of 3,000 positions. Nothing panicked or was slow. I didn't try cancels or failed commands, beyond reading their code and tests.

"M10" is README.md's recipe. Each run uses `Simulator.new()`, at 4 kHz unless a rate is given. A bolt's true angle after seating is `bolt.deepest - joint.seats_at`.

### Bugs, worst first

**1. A joint that's far too stiff passes a recipe with steps, on an angle that it never turned.**
- Input: M10 with `steps: [:to_torque(60_000)]`, `Joint { stiffness: 5.0 }` and `rate: 900`, which README.md says is enough for M10.
- Right answer: a rejection. The bolt turns 26.3° after its seat, and the recipe asks for at least 50° (SPEC.md, and rule 1 of NOTES.md). A bolt that comes up hard too soon is what that range is there to catch. At 4 kHz, or with a `rundown_speed` of 100, it's `angle_low`.
- Seen: `passed`, with 68.3 N·m and **68.7°**, and the part is released. The bolt is 13.4° past yield, and its report has no yield point. Moving the seat in steps of 0.1°, 30 of 40 such bolts passed.
- With `steps: [:to_torque(30_000), :to_yield]`, all 40 passed, at 900 Hz and again at 1 kHz. At 900 Hz the first step is "done" at 68.3 N·m, and the pass says 77.1° for a true 34.8°. At 2 kHz, 6 of 40 passed with a stiffness of 8. Plain M10 passed none, and I saw no such pass at 4 kHz.
- It also happens on a joint with the 20° of straight curve for which README.md promises the seat within 2°. Give M10 ranges of 40 to 50 N·m and 35° to 55°, and one step to 45 N·m. At 900 Hz, `Joint { stiffness: 2.2, strength: 46.0, rounding: 0.0 }` passes with 37.8°, and really turned 26.5°.

**2. A sound bolt is called `stripped` for a burr that it passed half a turn before its seat.**
- Input: M10 with `steps: [:to_torque(10_000), :to_yield]`, and `Joint { flaw: :burr(16.0), seating: 60.0 }`.
- Right answer: the first step is done, and the bolt then passes. README.md gives `stripped` for a fall after seating, and this torque only rose from there. It passes with a burr of 14, or with a first step to 15 N·m, and plain M10 passes it with a burr of 20.
- Seen: `stripped`, "the torque fell away after the bolt seated", at 11.3 N·m. The position is closed until someone replaces the bolt. A sharp seat does it too, with `burr(35.0)`, which plain M10 passes.

**3. With a `back_angle` of 0, a bolt that's already snug is turned back and retried.**
- Input: M10 with `back_angle: 0` and `steps: [:to_torque(20_000), :to_yield]`, on the default bolt. Run the first step. Then make a new `Part`, as after a restart, and fasten that bolt.
- Right answer: one attempt, which nudges it forward and rejects it as `crossed`. NOTES.md says just that of a restart, and rule 2 says that a bolt that has seated is never turned back or retried.
- Seen: two attempts. The second drives the bolt backward at 21.6 N·m, and its report has a final torque of −21.6 N·m. With `retries: 3` there are four. The harm is small: the bolt ends 0.2° to 0.4° looser, and is rejected.

### For the owner to decide

README.md or NOTES.md names or implies each of these, but each could hurt a user.

A bad bolt passes:
- **A low first step overstates the angle.** M10 with steps to 10 and 60 N·m passes `Joint { seating: 60.0, stiffness: 1.5 }` with 57.5°, where it turned 39.8°. Should such a bolt be rejected, or its seat be allowed to move?
- **Short steps hide stripping.** With a step to 68 N·m and three by 8°, `Joint { flaw: :strips(70.0), strength: 90.0 }` passes, though it has been falling for 22° and is down to 61 N·m. Should a recipe with such short steps be refused?
- **Things that look like yield or clamping** pass plain M10: a sensor that saturates at 58 N·m, a level slip of 12° at 58 N·m, and a thread that strips at 62 N·m with `fall: 0.04`. So does friction that rises to 20 N·m over the last 40°, on a bolt that yields at 40 N·m of its own: it's given 68° for a true 48°.
- **Ripple.** With 0.3 N·m every 10°, M10 passed 32 of 500 stripped threads, and rejected 318 of 500 sound bolts.

A seated bolt is turned back, though rule 2 forbids it:
- **One that seats too soon,** such as `Joint { seats_at: 2400.0 }`, is taken for crossed, and is backed out from 21.7 N·m and run down again.
- **One that strips before it's seen to seat.** At 900 Hz, `strips(20.0)` is called `never_seated`. If its 1,900th sample is lost, it's backed out and run down again, though it had carried 19 N·m past the earliest seating angle.

A sound bolt is lost:
- **A read that's really late isn't retried.** If the spindle runs on meanwhile, three more missed samples make a jump, and a read that takes its whole 100 ms misses 400. The ticket wants late reads retried. Such a read at M10's 6,600th sample also stretched the bolt by 102° before the brake went on.
- **Backing out can use up the retry's time.** With `time_limit: 3s` the default bolt passes, but after losing its 5,000th sample it's `timed_out`. So is a bolt of 35 turns under the default 20 s, after a loss late in its rundown. `fasten` then doesn't fail, so nothing stops the caller for the cable.
- **A bolt that was started by hand isn't backed right out.** One that begins three turns in passes with a `rundown` of 5.5 to 6.5 turns. After losing its 5,000th sample, the retry begins from one turn in, and calls it `never_seated`.
- **A sample that's lost after seating** still stops the station, from M10's 6,818th on. That's the open question in NOTES.md.
- **A dead torque sensor** stretches the bolt by 315°, and `fasten` answers `never_seated`, so the caller goes on to the next.

## 2027-01-09, a second review, at ecad6a4

I looked where the first review hadn't, again from a program that imports the package. I varied the recipe's speeds, `point_spacing` and `yield_percent`, and ran 120,000 bolts in up to four steps, with low first steps and soft sockets. I tried spindles that obey late or hold their torque at rest, coarse and frozen encoders, offset sensors, bolts undone between steps, restarts, and the stored curves. Nothing panicked or was slow.

Failed commands and cancels showed no bug. I gave 40,000 bolts a run of failed commands, half of them with a lost sample too, and every request that met one failed with a `SpindleFault`. On the real clock, a deadline and a cancel each had the spindle at rest within 17 ms, whether its provider slept, polled or read a file.

The terms are the first review's. Where I count 40 bolts, they have different seeds, and seats 0.1° apart.

### Bugs, worst first

**1. A stripped thread passes a step to a torque, if the rundown is fast.**
- Input: M10 with `rundown_speed: 1200` and `steps: [:to_torque(60_000)]`, and `Joint { flaw: :strips(62.0) }`. `suits_rate` allows up to 2,666 rpm at 4 kHz, and README.md gives no other limit.
- Right answer: `stripped`, or a refusal of the recipe. The spindle runs on to 75.8° after the seat, and the thread gives way at 61.5°. README.md says that stripping only goes unseen in a step's last 6°. Without the step, the same speed turns the bolt just as far, and it's `stripped`.
- Seen: `passed`, for 40 of 40 bolts, and again at 20 kHz. The torque had been falling for **14°**, from a peak of 61.4 N·m to 56.4. At 1,300 rpm, `Joint { flaw: :strips(70.0), strength: 90.0 }` passes after falling for 20°.
- Yield is missed in the same way, against README.md's 9°. At 1,200 rpm, `Joint { stiffness: 1.5, strength: 58.8 }` yields before the step's torque, and passes **37°** past yield with no yield point. At 600 rpm it's `yielded`.
- It also happens at M10's own 600 rpm, if the spindle obeys each command 15 ms late: 40 of 40 of the first input's threads passed.
- This isn't the first review's bug 1, since here the seat and the angle are right to 0.1°.

**2. After a step that ends without turning the bolt, later steps find a yield that isn't there, and overstate the angle.** README.md allows such a step, where the one before overshot, and warns of neither result.
- Input: M10 with steps to 5, 10 and 60 N·m, and `Joint { socket_stiffness: 5.0 }`.
- Right answer: a pass at 60 N·m, as it gets without the step to 10. The bolt is sound, and yields at 65 N·m.
- Seen: `yielded` at **30.2 N·m**, for 40 of 40 bolts. At 900 Hz it also happens with the stiffer sockets that the tests use: 48 of 200 bolts at a `socket_stiffness` of 8, and 13 of 200 at 10. I saw wrong passes that were more than 2° short only with sockets of 3 and 5.
- A bolt passes a step to yield without yielding. With steps to 5, 10 and 40 N·m and to yield, `Joint { seats_at: 2883.2, stiffness: 1.3, socket_stiffness: 3.0 }` passes at 55.6 N·m, with a yield point, though it never stretched. It's given 50.0° for a true 42.4°. Without the step to 10, it goes on to its real yield, at 65.6 N·m and a true 58.3°.
- A joint that's too stiff passes. With steps to 10, 15 and 20 N·m and to yield, 40 of 40 of `Joint { stiffness: 2.0, socket_stiffness: 3.0 }` passed M10's minimum of 50°, on a true 41° or so (rule 1 of NOTES.md). With just the steps to 10 N·m and to yield, all 40 were `angle_low`.

### For the owner to decide

README.md or NOTES.md names or implies each of these, and the first review lists none of them.

- **A faster sensor, or a slower rundown, turns a burr into a stripped thread.** Plain M10 passes `Joint { flaw: :burr(10.0) }` at 4 kHz. At 8 kHz, or with a `rundown_speed` of 300, it calls 40 of 40 `stripped`, though they stop nearly half a turn short of their seats. The burr then lasts for enough points to count as seating. At 100 rpm, a first step to 10 N·m is "done" on a burr of 12, with the bolt still loose. Should a burr be passed or rejected, whatever the rate?
- **A frozen encoder is blamed on the bolt,** so the caller goes on to ruin the next. If the angle sticks from M10's 7,000th sample, the bolt is stretched by 198° and called `torque_high`. If it sticks from the 5,000th, the bolt seats, is called `crossed`, and is backed out from 22 N·m, though rule 2 forbids it. README.md only describes a torque sensor's faults.
- **A bolt that was undone between steps can pass with part of its angle missing.** With steps to 60 N·m and by 10°, undo the bolt by 10° to 35° after the first. It passes with 69.6°, just as an untouched one does, but ends 63.6° past its seat and short of yield. The last tenth of the old torque is counted twice.
- **A long rundown crowds the tightening out of the stored curve.** After 100 turns, M10's curve has five points past the seat, up to 19° apart. After 8 turns it has over 30.
