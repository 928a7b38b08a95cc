// Histories in which timesheets say how a session really ran.
import keys
import random
import server/scenarios
import ../helpers
import ../model/state { Terms, Tier }
import ../model/times { Time, all_over, long_after }
import ./checks { check_lines, sessions_with_work }
import ./draws { any_time, one_of, roughly }
import ./steps { with_run }

with scenarios
with keys.Keys, keys.KeyChecks = helpers.test_keys()

type History = cut_ahead | cut_after | partner_dropped | partner_replaced

test "a session that's cut at both ends agrees with the model, whoever is late or leaves early" {
  set_time_limit(2m)
  (history, seed) = (each(History.all), each(0..2))
  var rng = random.new(seed)
  with_run(["clinic"], ["ann", "bo", "cy"], run => {
    (ann, bo, cy) = (run.interpreters[0], run.interpreters[1], run.interpreters[2])
    run.book(run.clients[0], [Time { from: 0, to: 150 }])
    run.assign_ann_and_bo(0)

    // An hour needs only Ann, so Bo is off the team even if it's then extended.
    (hour, longer) = (Time { from: 40, to: 100 }, Time { from: 30, to: 110 })
    if history is :partner_dropped | :partner_replaced { run.change(0, hour) }
    if history is :cut_ahead | :partner_replaced { run.change(0, longer) }
    if history is :partner_replaced { run.assign(0, cy, none) }
    run.pass_until(all_over)
    if history is :cut_after {
      for person in [ann, bo] { run.report(person, longer) }
      run.change(0, longer)
    }

    // Each step corrects one interpreter's timesheets, sometimes with a break in the middle.
    for _ in 0..40 {
      seat = one_of(edit rng, run.model.seats)
      person = run.holder_of(seat)
      run.take_back_all(of: person)
      time = roughly(edit rng, run.model.jobs[0].time)
      match rng.below(8) {
        0 => {}
        1..=2 => for part in [Time { ..time, to: 65 }, Time { ..time, from: 77 }] {
          run.report(person, part)
        }
        else => run.report(person, time)
      }

      check_lines(run.model)
    }
  })
}

test "changes to a worked session between other jobs agree with the model" {
  set_time_limit(2m)
  var rng = random.new(each(0..4))
  with_run(["clinic"], ["ann", "bo"], run => {
    booked = Time { from: 30, to: 120 }
    run.book(run.clients[0], [Time { from: 0, to: 29 }, booked, Time { from: 120, to: 150 }])
    run.assign_ann_and_bo(1)
    for job in [0, 2] { run.assign(job, one_of(edit rng, run.interpreters), none) }
    run.pass_until(all_over)

    for _ in 0..25 {
      person = one_of(edit rng, run.interpreters)
      run.take_back_all(of: person)
      if rng.below(6) > 0 { run.report(person, roughly(edit rng, booked)) }
      run.change(1, roughly(edit rng, booked))
      check_lines(run.model)
    }
  })
}

test "whatever a timesheet overlaps and lists, it's never billed to two sessions without naming both" {
  set_time_limit(2m)
  var rng = random.new(each(0..4))
  with_run(["clinic"], ["bo"], run => {
    bo = run.interpreters[0]
    edges = [0, 17, 37, 61, 98, 121]
    run.book(run.clients[0], List.filled_by(5, i => Time { from: edges[i], to: edges[i + 1] }))
    for job in 0..5 { run.assign(job, bo, none) }

    // The last session isn't over.
    run.pass_until(edges[5] - 1)
    for _ in 0..60 {
      run.take_back_all()
      if rng.below(4) == 0 and rng.choice(copy run.model.seats) is some(seat) {
        run.remove(seat, rng.below(2) == 0)
      }

      run.assign(rng.below(5), bo, none)

      // A list is often right, or else has a session too few or too many.
      time = any_time(edit rng)
      var ids = run.model.sessions_during(bo.id, time)
      rng.shuffle(edit ids)
      if rng.below(3) == 0 { _ = ids.pop() }
      if rng.below(3) == 0 { ids.push(1 + rng.below(6)) }
      listed = if rng.below(3) == 0 { none } else { some(ids) }
      run.send(bo, time, listed, is_own: rng.below(2) == 0)

      worked = sessions_with_work()
      expect worked.all(id => if listed is some(named) { named.has(id) } else { worked == [id] })
      if rng.below(4) == 0 { run.send(bo, any_time(edit rng), none) }
      check_lines(run.model)
    }
  })
}

type Churn = free_moves | late_moves | releases

// The model has no limit on changes.
test "however often a session was changed, what happened at it is settled as the model says" {
  set_time_limit(2m)
  churn = each(Churn.all)
  var rng = random.new(Int(churn))
  with_run(["clinic"], ["ann", "bo"], run => {
    tier = Tier { under_hours: if churn == :free_moves { 1 } else { 48 }, percent: 100 }
    run.set_terms(Terms { ..run.model.terms, cancellation: [tier], team_over_minutes: 0 })
    (booked, elsewhere) = (Time { from: 30, to: 90 }, Time { from: 200, to: 201 })
    run.book(run.clients[0], [elsewhere])
    run.assign_ann_and_bo(0)

    // Each round records two cancellations.
    for round in 1..100 {
      if churn == :releases {
        for person in copy run.interpreters {
          run.remove(copy run.model.seats[0], true)
          run.assign(0, person, none)
        }
      } else {
        run.change(0, Time { from: 200 + round, to: 201 + round })
      }
    }

    run.change(0, booked)
    run.pass_until(long_after)

    // It began and ended early or late, and a scheduler records that.
    for _ in 0..10 {
      run.take_back_all()
      ran = roughly(edit rng, booked)
      for person in copy run.interpreters { run.report(person, ran) }
      run.change(0, ran)
      check_lines(run.model)
    }
  })
}
