// What the observations of one square say about it. Nothing here knows when they were uploaded.
import json { Json }

// `burning` is open flames. `smoldering` is any other sign of fire, such as smoke or hot ground.
pub type Finding = burning | smoldering | clear
pub Finding is Json

pub data Observation { seen_at: Moment, finding: Finding }

pub const max_required_checks = 100

pub type RequiredChecks = Int where 1 <= it <= max_required_checks

// How fast a device's clock may be. A check that's dated no more than this after a sign of burning
// may really have come before it, so it doesn't count.
pub const max_clock_lead = 5m

// A summary of a square's observations. The default is that of ground that nobody has visited.
pub data Evidence {
  last_seen_at: Moment? = none,
  last_sign_at: Moment? = none,  // the last sign of burning
  had_flames: Bool = false,      // at that last sign
  clear_checks: Size = 0,        // at different times, all surely later than that sign
}

// `clear` ground has never shown a sign of burning. A `cooling` square has some of the checks that
// it needs in order to be `out`.
pub table SquareState | is_on_fire: Bool {
  unvisited           | false
  clear               | false
  burning             | true
  smoldering          | true
  cooling             | true
  out                 | false
}

pub SquareState is Json

// The observations may be in any order, and may repeat.
pub fn summarize(observations: [Observation]) -> Evidence {
  claim result.summarizes(observations)

  last_seen_at = observations.map(it => it.seen_at).max()
  last_sign_at = observations.filter(it => it.finding is not :clear).map(it => it.seen_at).max()
  had_flames = observations.any(it => it.finding is :burning and last_sign_at == it.seen_at)
  checks =
    observations.filter(it => it.finding is :clear and is_surely_after(it.seen_at, last_sign_at))
  check_times = Set.of(checks.map(it => it.seen_at))
  prove every time: Moment { check_times.has(time) == is_check(observations, time) }
  proof same_times_same_size(check_times.keys(), times_of_checks(observations))
  Evidence { last_seen_at, last_sign_at, had_flames, clear_checks: check_times.size }
}

fn is_surely_after(time: Moment, sign_at: Moment?) -> Bool {
  if sign_at is some(sign) { time - sign > max_clock_lead } else { true }
}

pub fn Evidence.state(self, required: RequiredChecks) -> SquareState {
  if @last_seen_at is none { return :unvisited }
  if @last_sign_at is none { return :clear }
  if @clear_checks >= required { return :out }
  if @clear_checks > 0 { return :cooling }
  if @had_flames { :burning } else { :smoldering }
}

pub spec fn Evidence.summarizes(self, observations: [Observation]) -> Bool {
  is_latest(@last_seen_at, observations)
    and is_latest(@last_sign_at, signs(observations))
    and @had_flames
      == (any it in observations { it.finding is :burning and @last_sign_at == it.seen_at })
    and @clear_checks == times_of_checks(observations).size
}

spec fn is_latest(latest: Moment?, observations: [Observation]) -> Bool {
  last = latest else return observations.is_empty()
  (any it in observations { it.seen_at == last })
    and every it in observations { it.seen_at <= last }
}

spec fn signs(observations: [Observation]) -> [Observation] {
  observations.filter(it => it.finding is not :clear)
}

// Whether the square was found clear at this time, over five minutes after every sign of burning.
spec fn is_check(observations: [Observation], time: Moment) -> Bool {
  (any it in observations { it.finding is :clear and it.seen_at == time })
    and every it in observations { it.finding is :clear or time - it.seen_at > 5m }
}

// Each such time, once.
spec fn times_of_checks(observations: [Observation]) -> [Moment] {
  claim result.all_distinct(time => time)
  claim every time: Moment { result.has(time) == is_check(observations, time) }

  SpecSet.of(observations.map(it => it.seen_at).filter(time => is_check(observations, time))).keys()
}

proof fn same_times_same_size(a: [Moment], b: [Moment]) {
  require a.all_distinct(time => time), b.all_distinct(time => time)
  require every time: Moment { a.has(time) == b.has(time) }

  claim a.size == b.size

  pigeonhole(a, time => time, b)
  pigeonhole(b, time => time, a)
}

pub proof fn out_only_after_required_checks(observations: [Observation], required: RequiredChecks) {
  spec state = summarize(observations).state(required)
  spec has_burned = any it in observations { it.finding is not :clear }
  spec has_enough_checks = times_of_checks(observations).size >= required

  claim (state is :out) == (has_burned and has_enough_checks)
  claim state.is_on_fire == (has_burned and not has_enough_checks)
}

pub proof fn unvisited_is_never_clear(observations: [Observation], required: RequiredChecks) {
  spec state = summarize(observations).state(required)

  claim (state is :unvisited) == observations.is_empty()
  claim (state is :clear)
    == (not observations.is_empty() and every it in observations { it.finding is :clear })
}

pub proof fn order_and_repeats_are_ignored(a: [Observation], b: [Observation]) {
  require every it in a { b.has(it) }, every it in b { a.has(it) }

  claim summarize(a) == summarize(b)

  prove summarize(a).last_seen_at == summarize(b).last_seen_at
  prove every it in signs(a) { signs(b).has(it) }
  prove every it in signs(b) { signs(a).has(it) }

  same_times_same_size(times_of_checks(a), times_of_checks(b))
}

// A summary of one list is also that of any other with the same observations.
pub proof fn summary_is_shared(summary: Evidence, a: [Observation], b: [Observation]) {
  require summary.summarizes(a), every it: Observation { a.has(it) == b.has(it) }

  claim summary.summarizes(b)

  prove every it in a { b.has(it) }
  prove every it in b { a.has(it) }
  prove every it in signs(a) { signs(b).has(it) }
  prove every it in signs(b) { signs(a).has(it) }

  same_times_same_size(times_of_checks(a), times_of_checks(b))
}

pub proof fn summary_is_unique(summary: Evidence, observations: [Observation]) {
  require summary.summarizes(observations)

  claim summary == summarize(observations)
}

// The harm: a crew is told that ground is safe, though nobody has looked since it was seen burning.
// A phone that's five minutes fast can date an earlier look that much after the sign.
pub proof fn unanswered_sign_is_on_fire(
  observations: [Observation],
  sign: Observation,
  required: RequiredChecks,
) {
  require observations.has(sign), sign.finding is not :clear
  require every it in observations { it.seen_at <= sign.seen_at + 5m }

  claim summarize(observations).state(required) is :burning | :smoldering
}
