// Long histories with every kind of step, from a day before the sessions until they're over.
import keys
import random
import server/scenarios
import ../helpers
import ../model/state { Seat, Terms }
import ../model/times { Time, about_a_day_ahead, all_over, on_a_common_edge, under_way }
import ./checks {
  check_gaps, check_lines, check_promises_kept, check_reports, check_settles_once, check_teams,
  lines_apart_from,
}
import ./draws { any_rate, any_step, any_terms, any_time, handover_step, one_of, set_any_rates }
import ./steps { with_run }

with scenarios
with keys.Keys, keys.KeyChecks = helpers.test_keys()

test "the server's money agrees with a plain model" {
  set_time_limit(5m)
  seed = each(0..32)
  var rng = random.new(seed)
  with_run(["clinic", "school"], ["ann", "bo", "cy"], run => {
    set_any_rates(edit run, edit rng)
    if seed % 2 == 1 { run.set_terms(any_terms(edit rng)) }
    for i in 0..4 { run.book(run.clients[i % 2], [any_time(edit rng)]) }

    // First the notice is about 24 hours, then the sessions are under way, and then they're over.
    for now in [about_a_day_ahead, on_a_common_edge, all_over] {
      run.pass_until(now)
      for _ in 0..50 {
        check_settles_once(() => any_step(edit run, edit rng))
        check_lines(run.model)
      }

      check_reports(run.model)
    }
  })
}

test "sessions whose places have their own hours agree with the model" {
  set_time_limit(5m)
  seed = each(0..24)
  var rng = random.new(seed)
  with_run(["clinic", "school"], ["ann", "bo", "cy", "di"], run => {
    set_any_rates(edit run, edit rng)
    if seed % 2 == 1 {
      run.set_terms(Terms { ..run.model.terms, team_over_minutes: 90 })
    }

    run.book(run.clients[0], [Time { from: 30, to: 140 }])
    run.book(run.clients[1], [Time { from: 0, to: 30 }, Time { from: 140, to: 210 }])
    run.assign_ann_and_bo(0)

    // First the places are on either side of 24 hours' notice, then some have begun, and then
    // they're over.
    for now in [about_a_day_ahead, under_way, all_over] {
      run.pass_until(now)
      for _ in 0..35 {
        check_settles_once(() => handover_step(edit run, edit rng))
        check_teams(run.model)
        check_lines(run.model)
        check_gaps(run.model)
      }

      check_reports(run.model)
    }
  })
}

test "a corrected rate agrees with the model, changes nobody else's lines and breaks no promise" {
  set_time_limit(5m)
  seed = each(0..16)
  var rng = random.new(seed)
  with_run(["clinic", "school"], ["ann", "bo", "cy"], run => {
    set_any_rates(edit run, edit rng)
    if seed % 4 == 3 { run.set_terms(any_terms(edit rng)) }
    for i in 0..4 { run.book(run.clients[i % 2], [any_time(edit rng)]) }

    for now in [about_a_day_ahead, under_way, all_over] {
      run.pass_until(now)
      for _ in 0..12 {
        for _ in 0..2 { any_step(edit run, edit rng) }
        handover_step(edit run, edit rng)

        // One place that's held is corrected, and one that isn't.
        held: List<(Seat, Text)> = run.model.seats.map(seat => (seat, "held"))
        for places in [held, copy run.model.gone] {
          (seat, status) = rng.choice(places) else continue
          others = lines_apart_from(seat.who)
          check_settles_once(() => run.correct_rate(seat.id, status, any_rate(edit rng)))
          expect lines_apart_from(seat.who) == others
          check_promises_kept(run.model, seat.who)
          check_lines(run.model)
        }

        run.issue(one_of(edit rng, run.everyone()))
      }

      check_teams(run.model)
    }
  })
}
