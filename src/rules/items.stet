// Itemizes a session: what its client owes, and what its interpreters are owed.
part bill_proofs, rate_proofs

import json { Json }
import sql { Row }
import ./fees { Cancellation, Diary }
import ./money { HourlyCents, Percent, cents_to_bill, cents_to_pay }
import ./span { Span }
import ./supply
import ./terms { TeamSize }
import ./work { PlaceWork }

pub type Kind = work | solo_premium | cancellation_fee | offset
pub Kind is Json
pub Kind is Row

// One interpreter's minutes of one kind, within `time`. An offset's cents are negative, and its
// rate and percent are those of the fee that it reduces.
pub data Item is Json, Row {
  interpreter_id: Int,
  kind: Kind,
  time: Span,
  minutes: Int,
  hourly_cents: HourlyCents,
  percent: Percent,
  cents: Int,
}

// A session's booked, worked and canceled hours. `hourly_cents` is the client's rate, and
// `time` is none if it's canceled. `supply.counted_after_change` says who's counted as supplied.
pub data SessionHours {
  time: Span?,
  hourly_cents: HourlyCents,
  team_size: TeamSize,
  counted_as_supplied: List<Int>,
  solo_premium_percent: Percent,
  team: List<PlaceWork>,
  cancellations: List<Cancellation>,
}

pub spec fn total(items: [Item]) -> Int { items.sum(item => item.cents) }

spec fn total_for(items: [Item], who: Int) -> Int {
  items.sum(item => if item.interpreter_id == who { item.cents } else { 0 })
}

// ## The client's bill

pub fn SessionHours.bill(self, diary: Diary) -> List<Item> {
  claim total(result)
    == @team.sum(place => @billed_for_work(place))
      + @cancellations.sum(canceled => @billed_for_canceling(canceled, diary))
  claim every who: Int { total_for(result, who) == @billed_for(who, diary) }

  // The client pays for no more than the minutes that someone worked, or was booked for until the
  // client canceled them. So an empty place and an absent interpreter cost nothing.
  claim 60 * total(result)
    <= @team.sum(place => @hourly_cents * place.worked_minutes())
      + @cancellations.sum(it => if it.payer == :client {
        @hourly_cents * it.time.minutes()
      } else {
        0
      })

  claim every item in result { item.kind != :solo_premium }

  // No line shows an interpreter's rate.
  claim every item in result { item.hourly_cents == @hourly_cents }

  var items = List<Item>()
  for place in @team { items.append(@work_bill(place)) }
  for canceled in @cancellations { items.append(@fee_bill(canceled, diary)) }
  items
}

spec fn SessionHours.billed_for(self, who: Int, diary: Diary) -> Int {
  @team.sum(it => if it.interpreter_id == who { @billed_for_work(it) } else { 0 })
    + @cancellations.sum(it => if it.interpreter_id == who {
      @billed_for_canceling(it, diary)
    } else {
      0
    })
}

spec fn SessionHours.billed_for_work(self, place: PlaceWork) -> Int {
  place.worked_minutes() * @hourly_cents / 60
}

// Whether the client ends up paying for this minute of a cancellation.
spec fn SessionHours.is_billed(self, canceled: Cancellation, diary: Diary, minute: Int) -> Bool {
  canceled.payer == :client
    and diary.charges(canceled, minute)
    and not diary.is_replaced(canceled, minute)
    and supply.was_supplied(self, canceled, minute)
}

spec fn SessionHours.billed_for_canceling(self, canceled: Cancellation, diary: Diary) -> Int {
  minutes = range_list(canceled.time.start, canceled.time.end)
  minutes.count(minute => @is_billed(canceled, diary, minute)) * @hourly_cents * canceled.percent
    / 6000
}

fn SessionHours.work_bill(self, place: PlaceWork) -> List<Item> {
  claim total(result) == @billed_for_work(place)
  claim 60 * total(result) <= @hourly_cents * place.worked_minutes()
  claim every item in result {
    item.kind == :work
      and item.interpreter_id == place.interpreter_id
      and item.hourly_cents == @hourly_cents
  }

  minutes = place.worked_minutes()
  if minutes == 0 { return [] }
  [work_item(place, minutes, @hourly_cents, cents_to_bill(minutes * @hourly_cents * 100))]
}

// A replaced minute is credited in full, whatever the replacement paid.
fn SessionHours.fee_bill(self, canceled: Cancellation, diary: Diary) -> List<Item> {
  claim total(result) == @billed_for_canceling(canceled, diary)
  claim 60 * total(result)
    <= if canceled.payer == :client { @hourly_cents * canceled.time.minutes() } else { 0 }
  claim every item in result {
    item.kind != :solo_premium
      and item.interpreter_id == canceled.interpreter_id
      and item.hourly_cents == @hourly_cents
  }

  if canceled.payer == :agency { return [] }
  owed = canceled.time.all().filter(minute => diary.charges(canceled, minute))
  charged = supply.supplied(self, canceled, owed)
  unreplaced = charged.count(minute => not diary.is_replaced(canceled, minute))
  prove unreplaced == range_list(canceled.time.start, canceled.time.end)
    .count(minute => @is_billed(canceled, diary, minute))
  full = cents_to_bill(charged.size * @hourly_cents * canceled.percent)
  left = cents_to_bill(unreplaced * @hourly_cents * canceled.percent)
  fee_items(canceled, charged.size, charged.size - unreplaced, @hourly_cents, full, left)
}

// ## The interpreters' pay

spec fn rounded_up(units: Int) -> Int { (units + 5999) / 6000 }

spec fn SessionHours.premium(self, place: PlaceWork) -> Int {
  if @team_size == 1 { return 0 }
  rounded_up(place.solo_minutes(@team) * place.hourly_cents * @solo_premium_percent)
}

spec fn SessionHours.earned_for_work(self, place: PlaceWork) -> Int {
  rounded_up(place.worked_minutes() * place.hourly_cents * 100) + @premium(place)
}

spec fn SessionHours.earned(self, who: Int, diary: Diary) -> Int {
  @team.sum(it => if it.interpreter_id == who { @earned_for_work(it) } else { 0 })
    + @cancellations.sum(it => if it.interpreter_id == who {
      rounded_up(diary.fee(it).remaining)
    } else {
      0
    })
}

spec fn SessionHours.has_rate(self, who: Int, rate: Int) -> Bool {
  (any it in @team { it.interpreter_id == who and it.hourly_cents == rate })
    or any it in @cancellations { it.interpreter_id == who and it.paid_hourly_cents == rate }
}

pub fn SessionHours.pay(self, diary: Diary) -> List<Item> {
  claim every who: Int { total_for(result, who) == @earned(who, diary) }

  // The agency never pays more than for every worked minute with the premium and every canceled one
  // as promised, plus under a cent for each amount that's rounded.
  claim 6000 * total(result)
    <= @team.sum(it => {
      it.worked_minutes() * it.hourly_cents * (100 + @solo_premium_percent) + 2 * 5999
    }) + @cancellations.sum(it => it.time.minutes() * it.paid_hourly_cents * it.percent + 5999)

  // A line shows one of its own interpreter's rates, and not the client's or a partner's.
  claim every item in result { @has_rate(item.interpreter_id, item.hourly_cents) }

  // After rounding, each interpreter still gets all of their work and what's left of their fees.
  claim every who: Int {
    6000 * total_for(result, who)
      >= @team.sum(it => if it.interpreter_id == who {
        it.worked_minutes() * it.hourly_cents * 100
      } else {
        0
      })
        + @cancellations.sum(it => if it.interpreter_id == who {
          diary.fee(it).remaining
        } else {
          0
        })
  }

  var items = List<Item>()
  for place in @team { items.append(@work_pay(place)) }
  for canceled in @cancellations { items.append(fee_pay(canceled, diary)) }
  items
}

fn SessionHours.work_pay(self, place: PlaceWork) -> List<Item> {
  claim every item in result {
    item.interpreter_id == place.interpreter_id and item.hourly_cents == place.hourly_cents
  }

  claim total(result) == @earned_for_work(place)
  claim 60 * total(result) >= place.worked_minutes() * place.hourly_cents
  claim 6000 * total(result)
    <= place.worked_minutes() * place.hourly_cents * (100 + @solo_premium_percent) + 2 * 5999

  // The premium has a line of its own, which gives the minutes that were worked alone.
  claim every item in result {
    if item.kind == :solo_premium {
      @team_size == 2
        and item.minutes == place.solo_minutes(@team)
        and item.cents == @premium(place)
    } else {
      item.kind == :work and item.minutes == place.worked_minutes()
    }
  }

  var items = List<Item>()
  (minutes, rate) = (place.worked_minutes(), place.hourly_cents)
  if minutes > 0 {
    items.push(work_item(place, minutes, rate, cents_to_pay(minutes * rate * 100)))
  }

  alone = if @team_size == 2 { place.solo_minutes(@team) } else { 0 }
  if alone > 0 and @solo_premium_percent > 0 {
    premium = work_item(place, alone, rate, cents_to_pay(alone * rate * @solo_premium_percent))
    items.push(Item { ..premium, kind: :solo_premium, percent: @solo_premium_percent })
  }

  items
}

fn fee_pay(canceled: Cancellation, diary: Diary) -> List<Item> {
  claim every item in result {
    item.interpreter_id == canceled.interpreter_id
      and item.hourly_cents == canceled.paid_hourly_cents
  }

  claim total(result) == rounded_up(diary.fee(canceled).remaining)
  claim 0 <= 6000 * total(result) - diary.fee(canceled).remaining < 6000
  claim 6000 * total(result)
    <= canceled.time.minutes() * canceled.paid_hourly_cents * canceled.percent + 5999

  fee = diary.fee(canceled)
  full = cents_to_pay(fee.minutes * canceled.fee_per_minute())
  left = cents_to_pay(fee.remaining)
  fee_items(canceled, fee.minutes, fee.replaced_minutes, canceled.paid_hourly_cents, full, left)
}

// ## Both

fn work_item(place: PlaceWork, minutes: Int, hourly_cents: HourlyCents, cents: Int) -> Item {
  Item {
    interpreter_id: place.interpreter_id,
    kind: :work,
    time: place.time,
    minutes,
    hourly_cents,
    percent: 100,
    cents,
  }
}

// The fee in full, and an offset that brings it down to `left`.
fn fee_items(
  canceled: Cancellation,
  minutes: Int,
  replaced_minutes: Int,
  hourly_cents: HourlyCents,
  full: Int,
  left: Int,
) -> List<Item> {
  if minutes == 0 { return [] }
  charge = Item {
    interpreter_id: canceled.interpreter_id,
    kind: :cancellation_fee,
    time: canceled.time,
    minutes,
    hourly_cents,
    percent: canceled.percent,
    cents: full,
  }

  if replaced_minutes == 0 { return [charge] }
  [charge, Item { ..charge, kind: :offset, minutes: replaced_minutes, cents: left - full }]
}

// Settling a session on its own part of the diary bills and pays just what the whole would.
pub proof fn the_rest_changes_no_amount(
  session: SessionHours,
  some_of: Diary,
  whole: Diary,
  who: Int,
) {
  require whole.has_no_double_booking()
  require every it in session.cancellations { some_of.is_enough(whole, it) }
  claim session.earned(who, some_of) == session.earned(who, whole)
  claim session.billed_for(who, some_of) == session.billed_for(who, whole)

  prove every it in session.cancellations { some_of.fee(it) == whole.fee(it) } by {
    fees.the_rest_changes_no_fee(some_of, whole, it)
  }

  prove every it in session.cancellations {
    session.billed_for_canceling(it, some_of) == session.billed_for_canceling(it, whole)
  } by {
    prove every minute in it.time.start..it.time.end {
      session.is_billed(it, some_of, minute) == session.is_billed(it, whole, minute)
    } by {
      fees.the_rest_changes_no_minute(some_of, whole, it, minute)
    }
  }
}
