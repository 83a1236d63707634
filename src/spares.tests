import ./lengths { exactly }
import ./samples { job_of, measured }

test "a spare that's listed more than once can serve as many valves as its counts add up to" {
  tight = measured(2.75, 0.05, 0.08)
  shim = Shim { thickness: exactly(2.65) }
  (first, second) = (each(0..5), each(0..5))
  stocks = [Stock { shim, count: first }, Stock { shim, count: second }]
  job = job_with([tight, tight, tight], stocks, job_of([]).shop)
  expect Plan(job).score().purchases == max(3 - first - second, 0)
}
