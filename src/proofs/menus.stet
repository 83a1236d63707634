// Why the new menus that are tried account for every reading and thickness. A menu stands for a
// later plan if it has that plan's choice, and nothing that the later job doesn't allow.
part of scrap_warning

spec fn keeps_scrap(job: Job, at: Int, choice: Choice) -> Bool {
  choice is :unsolved and 0 <= at < job.valves.size and job.valves[at].is_scrap
}

pub spec fn scrap_left(job: Job, choices: [Choice]) -> Int {
  last = choices.last() else return 0
  before = choices[..choices.size - 1]
  scrap_left(job, before) + if keeps_scrap(job, before.size, last) { 1 } else { 0 }
}

proof fn scrap_left_is_bounded(job: Job, choices: [Choice]) {
  require choices.size <= job.valves.size
  claim scrap_left(job, choices) <= choices.count(choice => choice is :unsolved)
  claim scrap_left(job, choices) <= job.valves[..choices.size].count(valve => valve.is_scrap)

  if choices.size > 0 { scrap_left_is_bounded(job, choices[..choices.size - 1]) }
}

proof fn fewer_kept_is_less_left(job: Job, ours: [Choice], theirs: [Choice]) {
  require ours.size == theirs.size
  require every at, choice in ours {
    if keeps_scrap(job, at, choice) { keeps_scrap(job, at, theirs[at]) }
  }

  claim scrap_left(job, ours) <= scrap_left(job, theirs)

  if ours.size > 0 {
    fewer_kept_is_less_left(job, ours[..ours.size - 1], theirs[..ours.size - 1])
  }
}

// Whether a job allows a choice like this one. A valve can always keep its own shim.
spec fn is_open(job: Job, at: Size, choice: Choice) -> Bool {
  choice is :unsolved or any like: Choice { is_like(like, choice) and job.allows(at, like) }
}

spec fn stands_for(menus: [List<Choice>], at: Size, new_menu: [Choice], later: Plan) -> Bool {
  at < menus.size == later.choices.size
    and is_on(new_menu, later.choices[at])
    and (every choice in new_menu { is_open(later.job, at, choice) })
    and every valve, menu in menus {
      valve == at
        or (is_on(menu, later.choices[valve])
          and every choice in menu { later.job.allows(valve, choice) })
    }
}

spec fn is_cleared(plan: Plan, menus: [List<Choice>], at: Size, new_menu: [Choice]) -> Bool {
  every later: Plan {
    if stands_for(menus, at, new_menu, later) { is_as_clean(plan, later) }
  }
}

spec fn can_replace_choice(choices: [Choice], at: Size, choice: Choice) -> Bool {
  at < choices.size
    and (is_like(choice, choices[at])
      or (choices[at] is :reuse(_) and choice is :reuse(number) and is_left_over(choices, number)))
}

proof fn stand_in_is_as_clean(
  plan: Plan,
  choices: List<Choice>,
  at: Size,
  choice: Choice,
  later: Plan,
) {
  require choices.size == later.choices.size, uses_shims_once(choices)
  require can_replace_choice(choices, at, choice), is_open(later.job, at, choice)
  require every valve, other in choices { valve == at or later.job.allows(valve, other) }
  require score(choices) <= later.score()
  require scrap_left(plan.job, choices) <= scrap_left(plan.job, plan.choices)
  claim is_as_clean(plan, later)

  prove every like: Choice {
    if later.job.allows(at, like)
        and (is_like(like, choice) or (choice is :unsolved and like is :keep)) {
      is_as_clean(plan, later)
    }
  } by {
    mended = choices.with_item_at(at, like)
    prove is_sound(later.job, mended)
    prove score(mended) <= score(choices)
    fewer_kept_is_less_left(plan.job, mended, choices)
  }

  prove later.job.allows(at, :keep) or later.job.allows(at, :unsolved)
}

proof fn menu_is_cleared(
  plan: Plan,
  menus: [List<Choice>],
  joined: [List<Choice>],
  choices: List<Choice>,
  at: Size,
  new_menu: [Choice],
  choice: Choice,
) {
  require at < menus.size == joined.size, choices.size == menus.size, uses_shims_once(choices)
  require every valve in 0..menus.size {
    valve == at or (joined[valve] == menus[valve] and menus[valve].has(choices[valve]))
  }

  require every other in new_menu { joined[at].has(other) }
  require every other: List<Choice> {
    if follows(joined, other) { score(choices) <= score(other) }
  }

  require new_menu.has(choice), can_replace_choice(choices, at, choice)
  require scrap_left(plan.job, choices) <= scrap_left(plan.job, plan.choices)
  claim is_cleared(plan, menus, at, new_menu)

  prove every later: Plan {
    if stands_for(menus, at, new_menu, later) { is_as_clean(plan, later) }
  } by {
    prove follows(joined, later.choices)
    stand_in_is_as_clean(plan, choices, at, choice, later)
  }
}

// Whether this is the valve's menu after a reading.
spec fn is_menu_after(job: Job, at: Size, reading: Span, menu: [Choice]) -> Bool {
  (every choice in menu { choice is :unsolved or would_solve(job, at, reading, choice) })
    and (every choice: Choice {
      if would_solve(job, at, reading, choice) { is_on(menu, choice) }
    })
    and (would_solve(job, at, reading, :keep) or menu.has(:unsolved))
}

// Whether each reading in `range` lies in one of these that has the same choice, unless that's a
// purchase.
spec fn has_widest_readings(job: Job, at: Size, range: Span, readings: [Span]) -> Bool {
  every reading: Span {
    every choice: Choice {
      if range.low <= reading.low < reading.high <= range.high
          and choice is not :buy(_)
          and would_solve(job, at, reading, choice) {
        any wider in readings {
          wider.contains(reading) and would_solve(job, at, wider, choice)
        }
      }
    }
  }
}

proof fn reading_is_stood_for(
  plan: Plan,
  at: Size,
  range: Span,
  readings: [Span],
  menus: [List<Choice>],
  new_menus: [List<Choice>],
  later: Plan,
) {
  require is_remeasured(plan.job, at, range, later.job), are_menus(plan.job, menus)
  require readings.has(range), has_widest_readings(plan.job, at, range, readings)
  require new_menus.size == readings.size
  require every index, new_menu in new_menus {
    is_menu_after(plan.job, at, readings[index], new_menu)
  }

  claim is_as_clean(plan, later)
    or any new_menu in new_menus { stands_for(menus, at, new_menu, later) }

  findings.reading_changes_one_valve(plan.job, at, range, later.job)
  choice = later.choices[at]
  if choice is :buy(_) {
    purchase_is_as_clean(plan, at, later, range_list(0, menus.size).map(valve => valve == at))
  } else if later.job.valves[at].gap() is :between(reading) {
    prove every index, new_menu in new_menus {
      if readings[index].contains(reading.span())
          and (choice is :unsolved or would_solve(plan.job, at, readings[index], choice)) {
        stands_for(menus, at, new_menu, later)
      }
    } by {
      prove every other in new_menu { other is :unsolved or later.job.allows(at, other) }
    }
  }
}

spec fn are_menus(job: Job, menus: [List<Choice>]) -> Bool {
  menus.size == job.valves.size and every at, menu in menus {
    (every choice in menu { job.allows(at, choice) }) and every choice: Choice {
      if job.allows(at, choice) { is_on(menu, choice) }
    }
  }
}

// Whether the valve `to` ends up in the later plan with the shim that `from` had in the first.
spec fn is_handed_on(plan: Plan, later: Plan, from: Int, to: Int) -> Bool {
  0 <= from < plan.choices.size
    and 0 <= to < later.choices.size
    and plan.choices[from].shim(from) is some(shim)
    and later.choices[to].shim(to) == shim
}

// A purchase frees a shim, which is handed on along a chain of valves. None of them is handed a
// scrap shim that it didn't keep already, and the valves off the chain can do as they did before.
proof fn purchase_is_as_clean(plan: Plan, at: Size, later: Plan, chain: List<Bool>) {
  require at < chain.size == plan.choices.size, chain.size == later.choices.size
  require chain[at], later.choices[at] is :buy(_)
  require every valve in 0..chain.size {
    every choice: Choice {
      valve == at or later.job.allows(valve, choice) == plan.job.allows(valve, choice)
    }
  }

  require every to in 0..chain.size {
    if chain[to] and to != at {
      any from in 0..chain.size { chain[from] and is_handed_on(plan, later, from, to) }
    }
  }

  decreases chain.count(is_on_it => not is_on_it)
  claim is_as_clean(plan, later)

  next = range_list(0, chain.size).find_where(
    to => not chain[to]
      and any from in 0..chain.size { chain[from] and is_handed_on(plan, later, from, to) }
  )
  if next is some(to) {
    purchase_is_as_clean(plan, at, later, chain.with_item_at(to, true))
  } else {
    ours = mixed(chain, later.choices, plan.choices)
    rival = mixed(chain, plan.choices, later.choices)
    prove is_sound(later.job, ours)
    prove is_sound(plan.job, rival)
    mixing_keeps_totals(plan.choices, later.choices, ours, rival)
    fewer_kept_is_less_left(plan.job, ours, plan.choices)
  }
}

spec fn mixed(chain: [Bool], on: [Choice], off: [Choice]) -> List<Choice> {
  require chain.size == on.size == off.size

  range_list(0, chain.size).map(at => if chain[at] { on[at] } else { off[at] })
}

proof fn mixing_keeps_totals(a: [Choice], b: [Choice], c: [Choice], d: [Choice]) {
  require a.size == b.size == c.size == d.size
  require every at in 0..a.size {
    (a[at], b[at]) == (c[at], d[at]) or (a[at], b[at]) == (d[at], c[at])
  }

  claim score(a).unsolved + score(b).unsolved == score(c).unsolved + score(d).unsolved
  claim score(a).purchases + score(b).purchases == score(c).purchases + score(d).purchases
  claim score(a).disturbed + score(b).disturbed == score(c).disturbed + score(d).disturbed

  last = a.size - 1
  if last >= 0 {
    mixing_keeps_totals(a[..last], b[..last], c[..last], d[..last])
  }
}

spec fn are_in_same_spans(spans: [Span], a: Mm, b: Mm) -> Bool {
  every span in spans { (span.low <= a <= span.high) == (span.low <= b <= span.high) }
}

proof fn last_edge_is_in_same_spans(low: Mm, high: Mm, spans: [Span], edges: [Mm], length: Mm) {
  require low <= length <= high, edges.has(low), every edge in edges { low <= edge }
  require every span in spans {
    (if low <= span.low <= high { edges.has(span.low) })
      and if low <= span.high < high { edges.has(span.high + hair) }
  }

  claim any edge in edges { are_in_same_spans(spans, edge, length) }

  if edges.filter(edge => edge <= length).max() is some(last) {
    prove are_in_same_spans(spans, last, length)
  }
}

spec fn has_same_takers(job: Job, a: Mm, b: Mm) -> Bool {
  every valve in job.valves {
    valve.accepts(Span { low: a, high: a }) == valve.accepts(Span { low: b, high: b })
  }
}

// Whether a choice would refill the valve, if its unread shim was `own` thick.
spec fn would_refill(job: Job, at: Size, own: Mm, choice: Choice) -> Bool {
  at < job.valves.size and job.valves[at].changes() is some(changes) and match choice {
    :reuse(number) => number < job.shim_count()
      and job.shim(number) is some(shim)
      and replaces(shim.thickness.span(), own, changes)
    :buy(shim) => shop.is_sold(job.shop, shim) and replaces(shim.thickness(), own, changes)
    :keep | :unsolved => false
  }
}

spec fn could_buy(job: Job, at: Size, own: Mm) -> Bool {
  any shim: NewShim { would_refill(job, at, own, :buy(shim)) }
}

// Whether every valve has the same choices for both thicknesses of the unread shim.
spec fn is_alike(job: Job, at: Size, a: Mm, b: Mm) -> Bool {
  has_same_takers(job, a, b)
    and could_buy(job, at, a) == could_buy(job, at, b)
    and every number in 0..job.shim_count() {
      would_refill(job, at, a, :reuse(number)) == would_refill(job, at, b, :reuse(number))
    }
}

spec fn marks_takers(job: Job, spans: [Span]) -> Bool {
  every valve in job.valves {
    if valve.needs() is some(needed) { spans.has(needed) }
  }
}

// Whether each thickness in `range` that the shop can replace is in a span of such thicknesses.
spec fn marks_shop(job: Job, range: Span, changes: Span, spans: [Span]) -> Bool {
  every sizes in job.shop {
    every own: Mm {
      if range.low <= own <= range.high and sizes.can_replace(own, changes) {
        any span in spans {
          span.low <= own <= span.high and every other: Mm {
            if span.low <= other <= span.high { sizes.can_replace(other, changes) }
          }
        }
      }
    }
  }
}

spec fn marks_refill(job: Job, range: Span, changes: Span, number: Int, spans: [Span]) -> Bool {
  if 0 <= number < job.shim_count()
      and job.shim(number) is some(shim)
      and range.part(shim.thickness.high - changes.high, shim.thickness.low - changes.low)
        is some(part) {
    spans.has(part)
  } else {
    true
  }
}

proof fn same_spans_are_alike(
  job: Job,
  at: Size,
  range: Span,
  changes: Span,
  spans: [Span],
  a: Mm,
  b: Mm,
) {
  require at < job.valves.size, job.valves[at].changes() == changes
  require marks_takers(job, spans), marks_shop(job, range, changes, spans)
  require every number in 0..job.shim_count() { marks_refill(job, range, changes, number, spans) }
  require range.low <= a <= range.high, range.low <= b <= range.high, are_in_same_spans(spans, a, b)
  claim is_alike(job, at, a, b)
}

spec fn is_read_as(job: Job, at: Size, own: Mm, later: Job) -> Bool {
  is_read(job, at, later) and is_exact(later, at) and thinnest(later, at) == own
}

spec fn is_read_like(job: Job, at: Size, own: Mm, later: Job) -> Bool {
  is_read(job, at, later) and is_exact(later, at) and is_alike(job, at, own, thinnest(later, at))
}

spec fn is_group_cleared(plan: Plan, at: Size, group: [Mm]) -> Bool {
  every later: Plan {
    every own in group {
      if is_read_like(plan.job, at, own, later.job) { is_as_clean(plan, later) }
    }
  }
}

spec fn is_menu_if_read(job: Job, at: Size, own: Mm, menu: [Choice]) -> Bool {
  menu.has(:keep)
    and (every choice in menu { choice is :keep or would_refill(job, at, own, choice) })
    and every choice: Choice {
      if would_refill(job, at, own, choice) { is_on(menu, choice) }
    }
}

proof fn read_valve_choices(job: Job, at: Size, own: Mm, later: Job) {
  require is_unread_and_good(job, at), is_read_as(job, at, own, later)
  claim every choice: Choice {
    later.allows(at, choice) == (choice is :keep or would_refill(job, at, own, choice))
  }
}

proof fn thickness_is_stood_for(
  job: Job,
  at: Size,
  tried: Job,
  menus: [List<Choice>],
  own: Mm,
  new_menu: [Choice],
  later: Plan,
) {
  require is_unread_and_good(job, at), is_read_like(job, at, own, later.job)
  require is_read(job, at, tried),
    is_exact(tried, at),
    has_same_takers(job, own, thinnest(tried, at))
  require are_menus(tried, menus), is_menu_if_read(job, at, own, new_menu)
  claim stands_for(menus, at, new_menu, later)

  // The other valves only gain the choice of taking the shim, and both thicknesses suit the same.
  findings.read_shim_adds_choices(job, at, later.job)
  read_valve_choices(job, at, thinnest(later.job, at), later.job)
  prove every valve in 0..job.valves.size {
    every choice: Choice {
      valve == at or tried.allows(valve, choice) == later.job.allows(valve, choice)
    }
  }

  prove every choice in new_menu { is_open(later.job, at, choice) }
}
