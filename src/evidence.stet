// What the observations of one square say about it. Nothing here knows when they were uploaded.
import json { Json }

// `burning` is open flames. `smoldering` is any other sign of fire, such as smoke or hot ground.
pub type Finding = burning | smoldering | clear
pub Finding is Json

pub data Observation { seen_at: Moment, finding: Finding }

pub const max_required_checks = 100

pub type RequiredChecks = Int where 1 <= it <= max_required_checks

// On ground that has burned, how long after one counted check the next has to be.
pub type GapHours = Int where 0 <= it <= 720

// How fast a device's clock may be. A check that's dated no more than this after a sign of burning
// may really have come before it, so it doesn't count.
pub const max_clock_lead = 5m

// A summary of a square's observations. The default is that of ground that nobody has visited.
pub data Evidence {
  last_seen_at: Moment? = none,
  last_sign_at: Moment? = none,  // the last sign of burning
  had_flames: Bool = false,      // at that last sign
  clear_checks: Size = 0,        // those that count, under the gap that this was made with

  // From the last of those to `last_seen_at`. With no gap that's always 0, as in older saved rows.
  seen_after_check: Duration = 0s,
}

// `clear` ground has never shown a sign of burning. A `cooling` square has some of the checks that
// it needs in order to be `out`.
pub table SquareState | is_on_fire: Bool {
  unvisited           | false
  clear               | false
  burning             | true
  smoldering          | true
  cooling             | true
  out                 | false
}

pub SquareState is Json

// The observations may be in any order, and may repeat.
pub fn summarize(observations: [Observation], gap: GapHours) -> Evidence {
  claim result.summarizes(observations, gap)

  last_seen_at = observations.map(it => it.seen_at).max()
  last_sign_at = time_of_last_sign(observations)
  had_flames = observations.any(it => it.finding is :burning and last_sign_at == it.seen_at)
  checks = counted_checks(observations, gap)
  seen_after_check = match (last_seen_at, checks.last()) {
    (some(seen), some(check)) => seen - check
    else => 0s
  }

  Evidence { last_seen_at, last_sign_at, had_flames, clear_checks: checks.size, seen_after_check }
}

// Returns the times of the checks that count, oldest first.
pub fn counted_checks(observations: [Observation], gap: GapHours) -> List<Moment> {
  claim are_counted(result, observations, gap)

  sign_at = time_of_last_sign(observations)
  checks = observations.filter(it => it.finding is :clear and is_surely_after(it.seen_at, sign_at))
  wait = if sign_at is none { 0s } else { 1h * gap }
  times = checks.map(it => it.seen_at).sorted()
  var counted = List<Moment>()
  prove every time: Moment { times.has(time) == is_check(observations, time) }
  for at, time in times {
    invariant every it in counted {
      every i in at..times.size { it <= times[i] }
    }

    invariant every i in 0..at {
      any it in counted { it <= times[i] and not can_follow(it, times[i], wait) }
    }

    if counted.last() is some(last) and (time == last or time - last < wait) { continue }
    counted.push(time)
  }

  counted
}

fn time_of_last_sign(observations: [Observation]) -> Moment? {
  claim is_latest(result, signs(observations))

  observations.filter(it => it.finding is not :clear).map(it => it.seen_at).max()
}

fn is_surely_after(time: Moment, sign_at: Moment?) -> Bool {
  if sign_at is some(sign) { time - sign > max_clock_lead } else { true }
}

pub fn Evidence.state(self, required: RequiredChecks) -> SquareState {
  if @last_seen_at is none { return :unvisited }
  if @last_sign_at is none { return :clear }
  if @clear_checks >= required { return :out }
  if @clear_checks > 0 { return :cooling }
  if @had_flames { :burning } else { :smoldering }
}

// The time of the last check that counts.
pub fn Evidence.last_check_at(self) -> Moment? {
  if @clear_checks == 0 { none } else { (try @last_seen_at) - @seen_after_check }
}

// When a cooling square's next check will count, and when it's out if every check comes on time.
pub data Plan { next_check_at: Moment, earliest_out_at: Moment }

pub fn Evidence.plan(self, required: RequiredChecks, gap: GapHours) -> Plan? {
  if @state(required) is not :cooling { return none }
  last = try @last_check_at()
  Plan {
    next_check_at: last + 1h * gap,
    earliest_out_at: last + 1h * gap * (required - @clear_checks),
  }
}

// Only ground that has burned and been checked since can have another summary with another gap.
pub fn Evidence.depends_on_gap(self) -> Bool { @last_sign_at is not none and @clear_checks > 0 }

pub spec fn Evidence.summarizes(self, observations: [Observation], gap: GapHours) -> Bool {
  is_latest(@last_seen_at, observations)
    and is_latest(@last_sign_at, signs(observations))
    and @had_flames
      == (any it in observations { it.finding is :burning and @last_sign_at == it.seen_at })
    and any checks: List<Moment> { are_counted(checks, observations, gap) and @counts(checks) }
}

spec fn Evidence.counts(self, checks: [Moment]) -> Bool {
  @clear_checks == checks.size and match (@last_seen_at, checks.last()) {
    (some(seen), some(check)) => @seen_after_check == seen - check
    else => @seen_after_check == 0s
  }
}

spec fn is_latest(latest: Moment?, observations: [Observation]) -> Bool {
  last = latest else return observations.is_empty()
  (any it in observations { it.seen_at == last })
    and every it in observations { it.seen_at <= last }
}

spec fn signs(observations: [Observation]) -> [Observation] {
  observations.filter(it => it.finding is not :clear)
}

// Whether the square was found clear at this time, over five minutes after every sign of burning.
spec fn is_check(observations: [Observation], time: Moment) -> Bool {
  (any it in observations { it.finding is :clear and it.seen_at == time })
    and every it in observations { it.finding is :clear or time - it.seen_at > 5m }
}

spec fn has_burned(observations: [Observation]) -> Bool {
  any it in observations { it.finding is not :clear }
}

// The gap doesn't apply to ground that has never burned.
spec fn spacing(observations: [Observation], gap: GapHours) -> Duration {
  if has_burned(observations) { 1h * gap } else { 0s }
}

spec fn can_follow(earlier: Moment, later: Moment, wait: Duration) -> Bool {
  earlier < later and later - earlier >= wait
}

// Whether these are times of checks, each at least the gap after the one before.
spec fn is_series(times: [Moment], observations: [Observation], gap: GapHours) -> Bool {
  (every time in times { is_check(observations, time) }) and every i in 1..times.size {
    can_follow(times[i - 1], times[i], spacing(observations, gap))
  }
}

// Whether this is the series that leaves a check out only if it's too soon after one that counts.
pub spec fn are_counted(times: [Moment], observations: [Observation], gap: GapHours) -> Bool {
  is_series(times, observations, gap) and every time: Moment {
    if is_check(observations, time) {
      any it in times {
        it <= time and not can_follow(it, time, spacing(observations, gap))
      }
    }
  }
}

// No series is longer than the one that counts, or gets to its nth check sooner.
proof fn counted_stays_ahead(
  counted: [Moment],
  series: [Moment],
  observations: [Observation],
  gap: GapHours,
) {
  require are_counted(counted, observations, gap), is_series(series, observations, gap)

  claim series.size <= counted.size
  claim every i in 0..series.size { counted[i] <= series[i] }

  last = series.last() else return
  rest = series[..series.size - 1]
  counted_stays_ahead(counted, rest, observations, gap)
  prove is_check(observations, last)
}

pub proof fn out_only_after_required_checks(
  observations: [Observation],
  required: RequiredChecks,
  gap: GapHours,
) {
  spec state = summarize(observations, gap).state(required)
  spec has_enough_checks = any times: List<Moment> {
    times.size >= required and is_series(times, observations, gap)
  }

  claim (state is :out) == (has_burned(observations) and has_enough_checks)
  claim state.is_on_fire == (has_burned(observations) and not has_enough_checks)

  spec counted = counted_checks(observations, gap)
  prove every times: List<Moment> {
    if is_series(times, observations, gap) { times.size <= counted.size }
  } by {
    if is_series(times, observations, gap) {
      counted_stays_ahead(counted, times, observations, gap)
    }
  }
}

// The harm: a patrol's extra visit sets a square back.
pub proof fn one_more_check_never_lowers_the_count(
  before: [Observation],
  after: [Observation],
  gap: GapHours,
) {
  require every it in before { after.has(it) }
  require every it in after { before.has(it) or it.finding is :clear }

  claim summarize(after, gap).clear_checks >= summarize(before, gap).clear_checks

  counted_stays_ahead(counted_checks(after, gap), counted_checks(before, gap), after, gap)
}

pub proof fn unvisited_is_never_clear(
  observations: [Observation],
  required: RequiredChecks,
  gap: GapHours,
) {
  spec state = summarize(observations, gap).state(required)

  claim (state is :unvisited) == observations.is_empty()
  claim (state is :clear)
    == (not observations.is_empty() and every it in observations { it.finding is :clear })
}

pub proof fn order_and_repeats_are_ignored(a: [Observation], b: [Observation], gap: GapHours) {
  require every it in a { b.has(it) }, every it in b { a.has(it) }

  claim summarize(a, gap) == summarize(b, gap)

  summary_is_shared(summarize(a, gap), a, b, gap)
  summary_is_unique(summarize(a, gap), b, gap)
}

// A summary of one list is also that of any other with the same observations.
pub proof fn summary_is_shared(
  summary: Evidence,
  a: [Observation],
  b: [Observation],
  gap: GapHours,
) {
  require summary.summarizes(a, gap), every it: Observation { a.has(it) == b.has(it) }

  claim summary.summarizes(b, gap)

  prove every it in a { b.has(it) }
  prove every it in b { a.has(it) }
  prove every it in signs(a) { signs(b).has(it) }
  prove every it in signs(b) { signs(a).has(it) }
}

pub proof fn summary_is_unique(summary: Evidence, observations: [Observation], gap: GapHours) {
  require summary.summarizes(observations, gap)

  claim summary == summarize(observations, gap)

  spec counted = counted_checks(observations, gap)
  prove every checks: List<Moment> {
    if are_counted(checks, observations, gap) { checks == counted }
  } by {
    if are_counted(checks, observations, gap) {
      counted_stays_ahead(counted, checks, observations, gap)
      counted_stays_ahead(checks, counted, observations, gap)
    }
  }
}

// So a new gap only has to recount the squares that `depends_on_gap` picks.
pub proof fn summary_holds_for_any_gap(
  summary: Evidence,
  observations: [Observation],
  a: GapHours,
  b: GapHours,
) {
  require summary.summarizes(observations, a), not summary.depends_on_gap()

  claim summary.summarizes(observations, b)
}

pub proof fn plan_follows_last_counted_check(
  observations: [Observation],
  required: RequiredChecks,
  gap: GapHours,
) {
  spec summary = summarize(observations, gap)
  spec checks = counted_checks(observations, gap)

  claim summary.clear_checks == checks.size
  claim (summary.plan(required, gap) is not none) == (summary.state(required) is :cooling)
  claim if summary.plan(required, gap) is some(plan) {
    checks.last() is some(last)
      and plan.next_check_at == last + 1h * gap
      and plan.earliest_out_at == last + 1h * (gap * (required - checks.size))
  }
}

// The harm: a crew is told that ground is safe, though nobody has looked since it was seen burning.
// A phone that's five minutes fast can date an earlier look that much after the sign.
pub proof fn unanswered_sign_is_on_fire(
  observations: [Observation],
  sign: Observation,
  required: RequiredChecks,
  gap: GapHours,
) {
  require observations.has(sign), sign.finding is not :clear
  require every it in observations { it.seen_at <= sign.seen_at + 5m }

  claim summarize(observations, gap).state(required) is :burning | :smoldering
}
