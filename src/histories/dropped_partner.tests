// Histories that follow a late cut which dropped the second interpreter.
import keys
import random
import server/scenarios
import ../helpers
import ../model/times { Time, all_over, ten_hours_ahead }
import ./checks { billed_for, check_lines }
import ./draws { one_of, roughly }
import ./steps { Run, with_run }

with scenarios
with keys.Keys, keys.KeyChecks = helpers.test_keys()

const kept_hour = Time { from: 40, to: 100 }

// Ann and Bo were booked from 0 to 150, and a late cut to `kept_hour` has dropped Bo.
fn with_bo_dropped(scene: fn(edit Run)) {
  with_run(["clinic"], ["ann", "bo", "cy"], run => {
    run.book(run.clients[0], [Time { from: 0, to: 150 }])
    run.assign_ann_and_bo(0)
    run.pass_until(ten_hours_ahead)
    run.change(0, kept_hour)
    scene(edit run)
  })
}

test "whatever is recorded about how a session ran, a dropped partner's fee stays on the bill" {
  set_time_limit(2m)
  var rng = random.new(each(0..4))
  with_bo_dropped(run => {
    (ann, bo, cy) = (run.interpreters[0], run.interpreters[1], run.interpreters[2])
    run.pass_until(all_over)
    for _ in 0..25 {
      run.take_back_all()
      ran = roughly(edit rng, Time { from: 35, to: one_of(edit rng, [105, 160]) })
      for person in [ann, cy] {
        if rng.below(2) == 0 { run.assign(0, person, none) }
        if rng.below(4) > 0 { run.report(person, ran) }
      }

      run.change(0, ran)
      if rng.choice(copy run.model.seats) is some(seat) and rng.below(4) == 0 {
        run.remove(seat, rng.below(2) == 0)
      }

      expect billed_for(bo) == 15000
      check_lines(run.model)
    }
  })
}

test "a session that gains its second place agrees with the model, whoever joins or leaves it" {
  set_time_limit(3m)
  (now, seed) = (each(kept_hour.from - 1, kept_hour.from, kept_hour.to + 10), each(0..6))
  var rng = random.new(now + 1000 * seed)
  with_bo_dropped(run => {
    // One of them has another job, so a move to that time leaves them behind.
    run.book(run.clients[0], [Time { from: 10, to: 20 }])
    run.assign(1, run.interpreters[seed % 2], none)
    run.pass_until(now)
    for _ in 0..25 {
      (person, seat) =
        (one_of(edit rng, run.interpreters), rng.choice(run.model.seats.filter(it => it.job == 0)))
      match rng.below(10) {
        0..=4 => {
          from = one_of(edit rng, [0, 40, 40, 40, 41, 100, 111])
          run.change(0, Time { from, to: from + one_of(edit rng, [40, 60, 61, 100]) })
        }
        5..=6 => run.assign(0, person, none)
        7 => if seat is some(it) { run.remove(it, rng.below(2) == 0) }
        8 => run.report(person, Time { from: 30, to: one_of(edit rng, [39, 100, 105]) })
        else => if not run.model.sheets.is_empty() { run.take_back(0) }
      }

      check_lines(run.model)
    }
  })
}

test "a dropped partner's fee is billed only if the two who came ever had the same minute" {
  (overlap, handover) = (each(-1, 0, 1), each(45, 80, 115))
  with_bo_dropped(run => {
    (ann, bo, cy) = (run.interpreters[0], run.interpreters[1], run.interpreters[2])
    (anns, cys) = (Time { from: 40, to: handover + overlap }, Time { from: handover, to: 120 })
    run.change(0, Time { from: 40, to: 120 })
    run.remove(copy run.model.seats[0], false, anns)
    run.assign(0, cy, none, cys)
    check_lines(run.model)

    run.pass_until(all_over)
    for (person, time) in [(ann, anns), (cy, cys)] { run.report(person, time) }
    check_lines(run.model)
    expect (billed_for(bo) > 0) == (overlap > 0)
  })
}
