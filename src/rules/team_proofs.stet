// What `Change.team_after` claims, and why it holds. `team` is the session's from before the
// change, and `staying` is what the change leaves of it.
part of team

// ## What's claimed

// No minute has too many, whatever the team was before.
spec fn Change.has_nobody_extra(self, team: [Member]) -> Bool {
  every minute: Int { on_duty(team, minute) <= @size }
}

// Nobody is given a minute that they're unavailable for, or that's outside the new time.
spec fn Change.gives_only_free_time(self, staying: [Member]) -> Bool {
  every it in staying {
    @after.start <= it.time.start and it.time.end <= @after.end and every other in @unavailable {
      other.interpreter_id != it.interpreter_id
        or other.time.end <= it.time.start
        or it.time.end <= other.time.start
    }
  }
}

// If some of the time is kept, whoever stays has just what they had of it.
spec fn Change.undoes_no_handover(self, team: [Member], staying: [Member]) -> Bool {
  not @keeps_some_of(team) or every it in staying {
    any was in team {
      was.interpreter_id == it.interpreter_id and every minute in @before.start..@before.end {
        it.time.covers(minute) == (was.time.covers(minute) and @after.covers(minute))
      }
    }
  }
}

// Unless time may be left open, no minute is left short because someone wasn't free.
spec fn Change.leaves_no_busy_minute_short(self, team: [Member], staying: [Member]) -> Bool {
  not @has_to_cover(team) or every was in team {
    every minute: Int {
      if @would_clash(was) and @would_give(was, minute) { on_duty(staying, minute) == @size }
    }
  }
}

// Nor is anyone sent home from a minute that then has nobody, whatever the reason.
spec fn Change.leaves_no_minute_empty(self, team: [Member], staying: [Member]) -> Bool {
  not @has_to_cover(team) or every was in team {
    every minute: Int {
      if @would_give(was, minute) { on_duty(staying, minute) > 0 }
    }
  }
}

// Unless the session comes to need fewer than it has, nobody loses a minute that it keeps.
spec fn Change.drops_nobody_needlessly(self, team: [Member], staying: [Member]) -> Bool {
  not (@holds(team) and @has_nobody_extra(team)) or @keeps_on(team, staying)
}

// If one is enough, it's the first who could cover it all.
spec fn Change.keeps_the_first_who_could_cover(self, team: [Member], staying: [Member]) -> Bool {
  every i in 0..team.size {
    if @is_first_to_cover(team, i) { staying == [Member { ..team[i], time: @after }] }
  }
}

// Such a change is never refused.
spec fn Change.needs_one_and_has_cover(self, team: [Member]) -> Bool {
  any i in 0..team.size { @is_first_to_cover(team, i) }
}

// It's busy only if someone isn't free, and not even then if time may be left open.
spec fn Change.may_be_refused_as_busy(self, team: [Member]) -> Bool {
  @before.overlaps(@after) and any it in team { @may_be_stopped_by(it) }
}

// Only a session that comes to need fewer than it has is refused for a gap.
spec fn Change.may_be_refused_for_a_gap(self, team: [Member]) -> Bool {
  not @holds(team) or (@has_to_cover(team) and not @has_nobody_extra(team))
}

// ## The terms that those use

// Every place is inside the old time, as the database checks.
spec fn Change.holds(self, team: [Member]) -> Bool {
  every it in team {
    @before.start <= it.time.start and it.time.end <= @before.end
  }
}

// The change keeps some of the time of a session that has this team.
spec fn Change.keeps_some_of(self, team: [Member]) -> Bool {
  @before.overlaps(@after) and @holds(team)
}

// It also may not leave any time open.
spec fn Change.has_to_cover(self, team: [Member]) -> Bool {
  @keeps_some_of(team) and not @leaves_open
}

// Everyone who had some of the new time stays.
spec fn Change.keeps_on(self, team: [Member], staying: [Member]) -> Bool {
  every was in team {
    if was.time.overlaps(@after) {
      any it in staying { it.interpreter_id == was.interpreter_id }
    }
  }
}

spec fn Change.nearest_before(self, minute: Int) -> Int {
  min(max(minute, @before.start), @before.end - 1)
}

// They're unavailable for some of the new time. If time may be left open, that's so of time that
// they already have.
spec fn Change.may_be_stopped_by(self, member: Member) -> Bool {
  any other in @unavailable {
    other.interpreter_id == member.interpreter_id
      and other.time.overlaps(@after)
      and (not @leaves_open or other.time.overlaps(member.time))
  }
}

// After a change that keeps some of the time, they'd have this minute if they were free and needed.
spec fn Change.would_give(self, member: Member, minute: Int) -> Bool {
  @after.covers(minute) and member.time.covers(@nearest_before(minute))
}

spec fn Change.would_clash(self, member: Member) -> Bool {
  any other in @unavailable {
    other.interpreter_id == member.interpreter_id
      and any minute in other.time.start..other.time.end { @would_give(member, minute) }
  }
}

// They're free for all of the new time, and would have it if they were needed.
spec fn Change.could_cover(self, member: Member) -> Bool {
  (every other in @unavailable {
    other.interpreter_id != member.interpreter_id or not other.time.overlaps(@after)
  })
    and if @before.overlaps(@after) {
      @would_give(member, @after.start) and @would_give(member, @after.end - 1)
    } else {
      member.time == @before
    }
}

spec fn Change.is_first_to_cover(self, team: [Member], i: Int) -> Bool {
  @size == 1
    and @holds(team)
    and 0 <= i < team.size
    and @could_cover(team[i])
    and every j in 0..i { not @could_cover(team[j]) }
}

// ## Why it holds

// What's so of `offers` once the first `done` of the team have had their turn.
spec fn Change.accounts_for(self, team: [Member], done: Int, offers: Offers) -> Bool {
  asked = team[..done]
  @has_nobody_extra(offers.staying)
    and @gives_only_free_time(offers.staying)
    and @undoes_no_handover(team, offers.staying)
    and @takes_one_who_can_do_all(asked, offers)
    and (offers.busy.is_empty() or not @before.overlaps(@after) or @may_be_refused_as_busy(team))
    and (not @has_to_cover(team) or @loses_track_of_no_minute(asked, offers))
    and (not (@keeps_some_of(team) and @has_nobody_extra(team))
      or @crowds_nobody_out(asked, offers))
}

// Each minute that someone would have had was offered, and is among the busy ones if they weren't
// free.
spec fn Change.loses_track_of_no_minute(self, asked: [Member], offers: Offers) -> Bool {
  every was in asked {
    every minute: Int {
      if @would_give(was, minute) {
        (any it in offers.busy { it.time.covers(minute) })
          or (not @would_clash(was)
            and (on_duty(offers.staying, minute) > 0
              or any it in offers.crowded_out { it.time.covers(minute) }))
      }
    }
  }
}

// Each minute goes only to those who had the old time's nearest one, so there's room for them all.
spec fn Change.crowds_nobody_out(self, asked: [Member], offers: Offers) -> Bool {
  offers.crowded_out.is_empty()
    and (not offers.busy.is_empty() or @keeps_on(asked, offers.staying))
    and every minute in @after.start..@after.end {
      on_duty(offers.staying, minute) + on_duty(offers.busy, minute)
        <= on_duty(asked, @nearest_before(minute))
    }
}

spec fn Change.takes_one_who_can_do_all(self, asked: [Member], offers: Offers) -> Bool {
  if asked.size > 1 or any it in asked { not @can_do_all(it) } { return true }
  offers.busy.is_empty()
    and offers.crowded_out.is_empty()
    and offers.staying == asked.map(it => Member { ..it, time: @after })
}

// So if a team already fitted, anyone who's busy stops the change.
spec fn Change.leaves_room_for_the_busy(self, team: [Member], offers: Offers) -> Bool {
  if offers.busy.is_empty() or not (@keeps_some_of(team) and @has_nobody_extra(team)) {
    return true
  }

  on_duty(offers.staying, offers.busy[0].time.start) < @size
}

spec fn Change.is_just_the_one(self, team: [Member], candidates: [Member]) -> Bool {
  [only] = candidates else return false
  @size == 1 and @can_do_all(only) and team.has(only) and every i in 0..team.size {
    if @is_first_to_cover(team, i) { team[i] == only }
  }
}

// So keeping just the one who can do it all drops nobody from a team that already fitted.
proof fn anyone_else_was_a_second(change: Change, team: [Member]) {
  claim every was in team {
    if change.size == 1
        and change.holds(team)
        and change.has_nobody_extra(team)
        and was.time.overlaps(change.after) {
      every only in team {
        if change.can_do_all(only) { was == only }
      }
    }
  } by {
    spec minute = max(was.time.start, change.after.start)
    prove if change.has_nobody_extra(team) { on_duty(team, minute) <= change.size }
  }
}
