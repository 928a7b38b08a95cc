// The terms that a booking is made under.
import json { Json }
import ./money { Percent }
import ./span { Minutes, Span }

pub type NoticeHours = Int where 0 <= it <= 366 * 24

// Time that's canceled with less notice than this is paid at this share of the rate.
pub data Tier { under_hours: NoticeHours, percent: Percent }
pub type Tiers = List<Tier> where it.size <= 20

pub data Terms { cancellation: Tiers, team_over_minutes: Minutes, solo_premium_percent: Percent }
pub Terms is Json { is_saved = true }

pub type TeamSize = Int where 1 <= it <= 2

pub fn Terms.team_size(self, time: Span) -> TeamSize {
  claim (result == 2) == (time.end - time.start > @team_over_minutes)

  if time.minutes() > @team_over_minutes { 2 } else { 1 }
}

// Returns the best of the tiers that apply, so their order doesn't matter. The notice is negative
// once a session has started.
pub fn Terms.fee_percent(self, notice: Duration) -> Percent {
  claim every tier in @cancellation {
    if notice < 1h * tier.under_hours { result >= tier.percent }
  }

  claim result == 0
    or any tier in @cancellation { notice < 1h * tier.under_hours and result == tier.percent }

  var best: Percent = 0
  for tier in @cancellation {
    if notice < 1h * tier.under_hours { best = max(best, tier.percent) }
  }

  best
}

pub proof fn less_notice_never_pays_less(terms: Terms, less: Duration, more: Duration) {
  require less <= more
  claim terms.fee_percent(less) >= terms.fee_percent(more)
}
