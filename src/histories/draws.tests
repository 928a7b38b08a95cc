// Draws times, rates, terms and steps at random.
import random
import ../model/state { Terms, Tier }
import ../model/times { Time, runs }
import ./steps { Run }

pub fn one_of<T: Copy>(edit rng: random.Rng, choices: [T]) -> T { choices[rng.below(choices.size)] }

// Times often share an edge, or miss it by a minute.
pub fn any_time(edit rng: random.Rng) -> Time {
  edges = [0, 17, 37, 61, 77, 98, 121]
  first = rng.below(5)
  last = first + 1 + rng.below(min(4, 6 - first))
  Time { from: edges[first] + rng.below(8) / 7, to: edges[last] - rng.below(8) / 7 }
}

// Starts late and ends early by amounts that are often 10 or 11 apart, and may overrun instead.
pub fn roughly(edit rng: random.Rng, time: Time) -> Time {
  slips = [-5, 0, 0, 1, 10, 11, 12, 22]
  Time { from: time.from + one_of(edit rng, slips), to: time.to - one_of(edit rng, slips) }
}

// Moves either end of a time, or neither, and mostly inward.
pub fn part_of(edit rng: random.Rng, time: Time) -> Time {
  slips = [-1, 0, 0, 0, 0, 0, 0, 5, 11, 20, 20, 40, 40]
  from = max(0, time.from + one_of(edit rng, slips))
  Time { from, to: max(from + 1, time.to - one_of(edit rng, slips)) }
}

pub fn any_rate(edit rng: random.Rng) -> Int { one_of(edit rng, [1, 1999, 6000, 6007, 10_000_000]) }

pub fn any_terms(edit rng: random.Rng) -> Terms {
  Terms {
    cancellation: List.filled_by(1 + rng.below(3), _ => Tier {
      under_hours: one_of(edit rng, [0, 1, 23, 24, 24, 48, 48]),
      percent: one_of(edit rng, [0, 33, 50, 87, 100]),
    }),
    team_over_minutes: one_of(edit rng, [0, 37, 60]),
    solo_premium_percent: one_of(edit rng, [0, 33, 100]),
  }
}

// ## Steps

pub fn set_any_rates(edit run: Run, edit rng: random.Rng) {
  for person in run.everyone() { run.set_rate(person.id, any_rate(edit rng)) }
}

// It acts on the last four jobs, or books more.
pub fn any_step(edit run: Run, edit rng: random.Rng) {
  (client, interpreter) = (one_of(edit rng, run.clients), one_of(edit rng, run.interpreters))
  anyone = one_of(edit rng, [client, interpreter])
  (job, time) = (run.model.jobs.size - 1 - rng.below(4), any_time(edit rng))
  own_seat = rng.choice(run.model.seats.filter(seat => seat.who == interpreter.id))
  match rng.below(40) {
    0..=1 => run.book(client, if rng.below(2) == 0 { [time] } else { [time, any_time(edit rng)] })
    2..=11 =>
      run.assign(job, interpreter, if rng.below(2) == 0 { any_rate(edit rng) } else { none })
    12..=17 => run.change(job, time)
    // Goes back to time that it gave up.
    18..=19 => if rng.choice(run.model.promises) is some(promise) {
      run.change(promise.job, promise.time)
    }
    20 => run.change(job, none)
    21 => run.cancel_series(run.model.jobs[job].booking)
    22..=24 => if own_seat is some(seat) { run.remove(seat, rng.below(2) == 0) }
    25..=29 => run.report(interpreter, time)
    30..=31 => if own_seat is some(seat) { run.report(interpreter, seat.time) }
    32..=33 => if not run.model.sheets.is_empty() {
      run.take_back(rng.below(run.model.sheets.size))
    }
    34 => if not run.model.promises.is_empty() { run.waive(rng.below(run.model.promises.size)) }
    35 => run.set_terms(any_terms(edit rng))
    36 => run.set_rate(anyone.id, any_rate(edit rng))
    else => run.issue(anyone)
  }
}

// The first two jobs get most steps. The third is mostly there to keep someone busy.
pub fn handover_step(edit run: Run, edit rng: random.Rng) {
  (job, person) = (one_of(edit rng, [0, 0, 0, 1, 2]), one_of(edit rng, run.interpreters))
  time = run.model.jobs[job].time
  gap = rng.choice(runs(time.all().filter(minute => run.model.open_at(job, minute) > 0))) else time
  seat = rng.choice(run.model.seats.filter(it => it.job == job))
    else return run.assign(job, person, none)
  holder = run.holder_of(seat)
  match rng.below(24) {
    0..=5 => {
      agreed = if rng.below(4) == 0 { some(any_rate(edit rng)) } else { none }
      run.assign(job, person, agreed, part_of(edit rng, gap))
    }
    6 => run.assign(job, holder, none, gap)
    7..=10 => run.remove(seat, rng.below(2) == 0, part_of(edit rng, seat.time))
    11 => run.remove(seat, false, part_of(edit rng, seat.time), holder)
    12 => run.remove(seat, rng.below(2) == 0)
    13..=17 => {
      slips = [-30, -11, 0, 0, 11, 30]
      from = (time.from + one_of(edit rng, slips)).clamp(0, 200)
      to = (time.to + one_of(edit rng, slips)).clamp(from + 1, 290)
      run.change(job, Time { from, to }, rng.below(2) == 0)
    }
    18 => run.change(job, any_time(edit rng), rng.below(2) == 0)
    19..=22 =>
      run.report(holder, if rng.below(2) == 0 { seat.time } else { part_of(edit rng, seat.time) })
    else => if not run.model.sheets.is_empty() { run.take_back(rng.below(run.model.sheets.size)) }
  }
}
