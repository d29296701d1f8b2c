expect "{Verdict.passed}" == "passed"
expect "{Verdict.step_done}" == "done, with more steps to come"
expect "{Verdict.rejected(:timed_out)}" == "timed_out: the attempt took too long"
