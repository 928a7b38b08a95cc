// What the model's reports list.
import json
import ./state { Model, Seat, Sheet }
import ./times { Time, runs, whole_day }

// Each item is its time, whose or which it is, and its count.
pub data Reported { time: Time, id: Int, count: Int }

pub fn idle(model: Model, who: Int) -> List<Reported> {
  minutes = whole_day.all().filter(minute => {
    not model.promised(who, minute).is_empty()
      and not model.is_busy(who, Time { from: minute, to: minute + 1 })
  })

  runs(minutes).map(time => Reported { time, id: who, count: time.to - time.from })
}

pub fn unfilled(model: Model, at: Int) -> Reported {
  job = model.jobs[at]
  most = job.time.all().map(minute => model.open_at(at, minute)).max() else panic("it has a minute")
  Reported { time: job.time, id: job.id, count: if job.is_canceled { 0 } else { most } }
}

pub fn idle_ids(model: Model, time: Time) -> Text {
  json.encode(model.rates.keys().sorted().filter(who => {
    not model.is_busy(who, time)
      and time.all().any(minute => not model.promised(who, minute).is_empty())
  }))
}

// Writes them as `helpers.gaps_in` does.
pub fn gaps(model: Model, job: Int) -> Text {
  [1, 2]
    .flat_map(
      open => runs(model.jobs[job].time.all().filter(minute => model.open_at(job, minute) == open))
    )
    .sorted_by(gap => gap.from)
    .map(gap => "{gap.when()} {model.open_at(job, gap.from)} {idle_ids(model, gap)}")
    .join(", ")
}

pub fn unworked(model: Model, seat: Seat) -> Reported {
  time = seat.time
  missed = if time.to <= model.now { time.all().size - model.worked(seat).size } else { 0 }
  Reported { time, id: seat.id, count: missed }
}

pub fn unbooked(model: Model, sheet: Sheet) -> Reported {
  extra = sheet.time.all().count(minute => {
    not model.is_busy(sheet.who, Time { from: minute, to: minute + 1 })
  })

  Reported { time: sheet.time, id: sheet.id, count: extra }
}
