// Histories in which sessions are cut, restored and moved again and again.
import keys
import random
import server/scenarios
import ../helpers
import ../model/times { Time, all_over }
import ./checks { check_lines, check_teams, check_withdrawals_stand }
import ./draws { any_rate, any_time, one_of, part_of, set_any_rates }
import ./steps { with_run }

with scenarios
with keys.Keys, keys.KeyChecks = helpers.test_keys()

test "sessions that gave up and got back the same minutes agree with the model" {
  set_time_limit(2m)
  var rng = random.new(each(0..8))
  with_run(["clinic", "school"], ["ann"], run => {
    set_any_rates(edit run, edit rng)
    ann = run.interpreters[0]
    for i in 0..3 { run.book(run.clients[i % 2], [any_time(edit rng)]) }
    run.pass_until(all_over)

    // Each round, she works some of one session, and is then taken off it with a fee.
    for _ in 0..15 {
      job = rng.below(3)
      run.change(job, any_time(edit rng))
      run.assign(job, ann, any_rate(edit rng))
      run.report(ann, part_of(edit rng, run.model.jobs[job].time))
      check_lines(run.model)

      run.take_back_all()
      run.change(job, Time { from: 200, to: 260 })
      run.remove(copy run.model.seats[0], true)
      check_lines(run.model)
    }
  })
}

test "a session that drops to one agrees with the model, however its hours were shared out" {
  set_time_limit(3m)
  var rng = random.new(each(0..8))
  with_run(["clinic"], ["ann", "bo", "cy", "di"], run => {
    // One of them has a job just before it, and one just after.
    run.book(run.clients[0], [Time { from: 0, to: 30 }, Time { from: 130, to: 160 }])
    for job in 0..2 { run.assign(job, one_of(edit rng, run.interpreters), none) }
    for job in 2..14 {
      run.book(run.clients[0], [Time { from: 30, to: 130 }])
      for _ in 0..6 {
        from = one_of(edit rng, [30, 30, 50, 70, 71])
        to = one_of(edit rng, [from + 20, 100, 130, 130])
        run.assign(job, one_of(edit rng, run.interpreters), none, Time { from, to })
      }

      while run.model.jobs[job].team == 2 {
        from = one_of(edit rng, [10, 30, 40, 60, 90, 130])
        run.change(job, Time { from, to: from + one_of(edit rng, [40, 60]) }, rng.below(4) == 0)
        check_teams(run.model)
      }

      check_lines(run.model)
      run.change(job, none)
    }
  })
}

test "however a session is cut, restored and moved, nobody gets back time that they withdrew from" {
  set_time_limit(3m)
  var rng = random.new(each(0..8))
  with_run(["clinic"], ["ann", "bo"], run => {
    run.book(run.clients[0], [Time { from: 0, to: 121 }])
    for _ in 0..40 {
      person = one_of(edit rng, run.interpreters)
      seat = run.model.seats.first_where(it => it.who == person.id) else {
        run.assign(0, person, none)
        continue
      }

      // Part of the place is given up, and the session is often cut to match.
      kept = part_of(edit rng, seat.time)
      if rng.below(2) == 0 { run.remove(seat, rng.below(4) == 0, kept) }
      if rng.below(2) == 0 { run.change(0, kept) }
      run.change(0, any_time(edit rng), rng.below(2) == 0)
      check_withdrawals_stand(run.model)
      check_teams(run.model)

      // Some of it may be assigned again, or they may start afresh.
      end = run.model.seats.first_where(it => it.id == seat.id)?.time.to else continue
      match rng.below(6) {
        0..=2 => run.assign(0, person, none, Time { from: end, to: end + 1 + rng.below(20) })
        3 => run.remove(one_of(edit rng, run.model.seats), false)
        else => {}
      }
    }

    check_lines(run.model)
  })
}
