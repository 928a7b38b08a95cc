// A booking is a client's series of sessions, at the rate and under the terms of the day it's made.
import error
import json { Json }
import sql { Row }
import server/db { Page, Tx }
import server/http { Created }
import server/owned
import server/row
import server/row_ids { Id }
import server/verbs { Verbs }
import ./access { Bookings, Caller }
import ./accounts
import ./agency
import ./rules/money { HourlyCents }
import ./rules/span { Span }
import ./rules/terms { TeamSize, Terms }
import ./sessions { SessionView }

pub fn add_routes(edit router: http.Router<Text>) {
  router.change("POST /bookings", book)
  router.query("GET /bookings", list_bookings)
  router.query("GET /bookings/:id", show_booking)
}

data Booking is Row {
  id: Id<Bookings>,
  client_id: Int,
  title: Text,
  hourly_cents: HourlyCents,
  terms: json.AsText<Terms>,
}

// The client's rate is left out for an interpreter, and the sessions are left out of a list.
data BookingView is Json {
  id: Id<Bookings>,
  client_id: Int,
  title: Text,
  hourly_cents: HourlyCents?,
  terms: Terms,
  sessions: List<SessionView>? = none,
}

fn Booking.view(self, caller: Caller) -> BookingView {
  BookingView {
    id: @id,
    client_id: @client_id,
    title: @title,
    hourly_cents: if caller.role == :interpreter { none } else { @hourly_cents },
    terms: @terms.value,
  }
}

fn Booking.full_view(self, edit tx: Tx, caller: Caller) -> BookingView {
  BookingView { ..@view(caller), sessions: sessions.of_booking(edit tx, caller, @id.value) }
}

type Title = Text where 1 <= it.char_count() <= 200
type Series = List<Span> where 1 <= it.size <= 500

// Only a scheduler needs to name the client.
data NewBooking is Json { client_id: Int?, title: Title, sessions: Series }
data NewSession is Row { booking_id: Int, time: Span, team_size: TeamSize }

fn book(caller: Caller, edit tx: Tx, new: NewBooking) -> Created<BookingView> {
  client_id = caller.acts_for(:client, new.client_id)
  hourly_cents = accounts.rate_of(edit tx, :client, client_id)
  for time in new.sessions { caller.check_may_schedule(time) }

  agreed = agency.current_terms(edit tx)
  booking = row.required(tx.execute_one<Booking>("""
    insert into {access.all_bookings()} (client_id, title, hourly_cents, terms)
    values ({client_id}, {new.title}, {hourly_cents}, {json.AsText(agreed)}) returning *
    """))

  _ = tx.insert_all(
    access.all_sessions(),
    new.sessions.map(time => {
      NewSession { booking_id: booking.id.value, time, team_size: agreed.team_size(time) }
    }),
  )
  Created(booking.full_view(edit tx, caller))
}

fn list_bookings(caller: Caller, edit tx: Tx, paging: owned.Wanted<500>) -> Page<BookingView> {
  page = tx.page<Booking>(access.visible_bookings(caller), "id", paging.page())
  Page { items: page.items.map(booking => booking.view(caller)), next: page.next }
}

fn show_booking(caller: Caller, edit tx: Tx, id: Int) -> BookingView {
  error.found(tx.find<Booking>(access.visible_bookings(caller), id)).full_view(edit tx, caller)
}
