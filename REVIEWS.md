# Reviews

## 2027-01-09, at a10031b

I imported the package into another program, and compared its reports with what happened to the simulator's bolts. I ran README.md's examples and the demo, and 40,000 random bolts with and without lost samples, over every kind of step, joints of 0.5 to 5 N·m a degree, 1 to 20 kHz, play, flicker and flaws. I also tried restarts on snug bolts, late reads, the gaps that README.md names, a lost sample at 1 MHz and at 990 turns, and a part of 3,000 positions. Nothing panicked or was slow. I didn't try cancels or failed commands, beyond reading their code and tests.

"M10" is README.md's recipe. Each run uses `Simulator.new()`, at 4 kHz unless a rate is given. A bolt's true angle after seating is `bolt.deepest - joint.seats_at`.

### Bugs, worst first

**1. A joint that's far too stiff passes a recipe with steps, on an angle that it never turned.**
- Input: M10 with `steps: [:to_torque(60_000)]`, `Joint { stiffness: 5.0 }` and `rate: 900`, which README.md says is enough for M10.
- Right answer: a rejection. The bolt turns 26.3° after its seat, and the recipe asks for at least 50° (SPEC.md, and rule 1 of NOTES.md). A bolt that comes up hard too soon is what that range is there to catch. At 4 kHz, or with a `rundown_speed` of 100, it's `angle_low`.
- Seen: `passed`, with 68.3 N·m and **68.7°**, and the part is released. The bolt is 13.4° past yield, and its report has no yield point. Moving the seat in steps of 0.1°, 30 of 40 such bolts passed.
- With `steps: [:to_torque(30_000), :to_yield]`, all 40 passed, at 900 Hz and again at 1 kHz. At 900 Hz the first step is "done" at 68.3 N·m, and the pass says 77.1° for a true 34.8°. At 2 kHz, 6 of 40 passed with a stiffness of 8. Plain M10 passed none, and I saw no such pass at 4 kHz.
- It also happens on a joint with the 20° of straight curve for which README.md promises the seat within 2°. Give M10 ranges of 40 to 50 N·m and 35° to 55°, and one step to 45 N·m. At 900 Hz, `Joint { stiffness: 2.2, strength: 46.0, rounding: 0.0 }` passes with 37.8°, and really turned 26.5°.

**2. A sound bolt is called `stripped` for a burr that it passed half a turn before its seat.**
- Input: M10 with `steps: [:to_torque(10_000), :to_yield]`, and `Joint { flaw: :burr(16.0), seating: 60.0 }`.
- Right answer: the first step is done, and the bolt then passes. README.md gives `stripped` for a fall after seating, and this torque only rose from there. It passes with a burr of 14, or with a first step to 15 N·m, and plain M10 passes it with a burr of 20.
- Seen: `stripped`, "the torque fell away after the bolt seated", at 11.3 N·m. The position is closed until someone replaces the bolt. A sharp seat does it too, with `burr(35.0)`, which plain M10 passes.

**3. With a `back_angle` of 0, a bolt that's already snug is turned back and retried.**
- Input: M10 with `back_angle: 0` and `steps: [:to_torque(20_000), :to_yield]`, on the default bolt. Run the first step. Then make a new `Part`, as after a restart, and fasten that bolt.
- Right answer: one attempt, which nudges it forward and rejects it as `crossed`. NOTES.md says just that of a restart, and rule 2 says that a bolt that has seated is never turned back or retried.
- Seen: two attempts. The second drives the bolt backward at 21.6 N·m, and its report has a final torque of −21.6 N·m. With `retries: 3` there are four. The harm is small: the bolt ends 0.2° to 0.4° looser, and is rejected.

### For the owner to decide

README.md or NOTES.md names or implies each of these, but each could hurt a user.

A bad bolt passes:
- **A low first step overstates the angle.** M10 with steps to 10 and 60 N·m passes `Joint { seating: 60.0, stiffness: 1.5 }` with 57.5°, where it turned 39.8°. Should such a bolt be rejected, or its seat be allowed to move?
- **Short steps hide stripping.** With a step to 68 N·m and three by 8°, `Joint { flaw: :strips(70.0), strength: 90.0 }` passes, though it has been falling for 22° and is down to 61 N·m. Should a recipe with such short steps be refused?
- **Things that look like yield or clamping** pass plain M10: a sensor that saturates at 58 N·m, a level slip of 12° at 58 N·m, and a thread that strips at 62 N·m with `fall: 0.04`. So does friction that rises to 20 N·m over the last 40°, on a bolt that yields at 40 N·m of its own: it's given 68° for a true 48°.
- **Ripple.** With 0.3 N·m every 10°, M10 passed 32 of 500 stripped threads, and rejected 318 of 500 sound bolts.

A seated bolt is turned back, though rule 2 forbids it:
- **One that seats too soon,** such as `Joint { seats_at: 2400.0 }`, is taken for crossed, and is backed out from 21.7 N·m and run down again.
- **One that strips before it's seen to seat.** At 900 Hz, `strips(20.0)` is called `never_seated`. If its 1,900th sample is lost, it's backed out and run down again, though it had carried 19 N·m past the earliest seating angle.

A sound bolt is lost:
- **A read that's really late isn't retried.** If the spindle runs on meanwhile, three more missed samples make a jump, and a read that takes its whole 100 ms misses 400. The ticket wants late reads retried. Such a read at M10's 6,600th sample also stretched the bolt by 102° before the brake went on.
- **Backing out can use up the retry's time.** With `time_limit: 3s` the default bolt passes, but after losing its 5,000th sample it's `timed_out`. So is a bolt of 35 turns under the default 20 s, after a loss late in its rundown. `fasten` then doesn't fail, so nothing stops the caller for the cable.
- **A bolt that was started by hand isn't backed right out.** One that begins three turns in passes with a `rundown` of 5.5 to 6.5 turns. After losing its 5,000th sample, the retry begins from one turn in, and calls it `never_seated`.
- **A sample that's lost after seating** still stops the station, from M10's 6,818th on. That's the open question in NOTES.md.
- **A dead torque sensor** stretches the bolt by 315°, and `fasten` answers `never_seated`, so the caller goes on to the next.
