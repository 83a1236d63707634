import ./samples { job_of, measured }

test "a valve may take another's shim, a spare or a new one" {
  job = job_of([measured(2.75, 0.05, 0.08), measured(2.7, 0.13, 0.15)], [2.5, 2.65])
  expect job.choices(0) == [:unsolved, :reuse(1), :reuse(3), :buy(NewShim { size: 2.65 })]
  expect job.choices(1) == [:keep, :reuse(3), :buy(NewShim { size: 2.7 })]
}

test "a reading that's wider than the clearance leaves no choice" {
  expect job_of([measured(2.75, 0.05, 0.16)], [2.7]).choices(0) == [:unsolved]
}

test "solving a valve comes before saving a purchase, and that before leaving valves alone" {
  buy = Choice.buy(NewShim { size: 2.7 })
  expect score([buy, buy]) < score([:keep, :unsolved])
  expect score([:reuse(1), :reuse(0)]) < score([:keep, buy])
  expect score([:keep, :reuse(2)]) < score([:reuse(1), :reuse(0)])
}
