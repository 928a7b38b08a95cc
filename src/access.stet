// Who is calling, and which rows they may reach. A statement takes each table from one of these
// functions. `visible_…` has what a caller may see. `all_…` has everyone's rows, for schedulers'
// routes and for work whose rows aren't shown to the caller.

import error
import json { Json }
import keys
import sql { Row }
import server/auth
import server/http { SignedIn, Staff }
import server/row_ids
import server/tables
import server/verbs
import ./rules/span { Span }

// ## Callers

// In order of rank, since the library knows a role by its number.
pub type Role = client | interpreter | scheduler
pub Role is Json
pub Role is Row

pub type Scheduler = Staff<Text>

// Anyone who is signed in.
pub check Caller { pub readonly id: Int, pub readonly role: Role }

pub Caller is verbs.Caller<Text> {
  checks = []
  never_refuses = true
  fn admit(take by: SignedIn<Text>, _given: (), edit _tx: verbs.NoDatabase) -> Caller {
    Caller {
      id: by.id.to_int() else panic("sign_in gives an account's id"),
      role: Role.all[by.role],
    }
  }
}

// Returns the account that a request is for. Someone with that role acts for themselves, and a
// scheduler for whoever they name.
pub fn Caller.acts_for(self, role: Role, named: Int?) -> Int {
  claim if succeeds { @role == :scheduler or (@role == role and result == @id) }

  if @role == :scheduler { return named else fail error.bad_request("Send {role}_id.") }
  if @role != role or (named else @id) != @id { fail error.forbidden() }
  @id
}

// Only a scheduler may book or change time that has begun, to record what happened.
pub fn Caller.check_may_schedule(self, time: Span) {
  if @role != :scheduler and time.starts_at() <= Clock.now() {
    fail error.conflict("That time has begun, so ask a scheduler.", code: "started")
  }
}

// The first migration adds this account, which is a scheduler's.
const admin_id: Str = "1"

data TokenOwner is Row { id: Int, role: Role }

// The admin's token is a setting. Every other is stored, as its hash.
pub fn sign_in(request: http.SignInRequest, admin_token: keys.Key) -> auth.SignIn<Text> {
  proof = auth.verify_key("ADMIN_TOKEN", request.bearer(), admin_token) catch e {
    return auth.key_unavailable(e)
  }

  if proof is not none {
    return auth.by_proof_lookup(proof, _ => :found(copy admin_id, Int(Role.scheduler)))
  }

  auth.by_hash(request.bearer(), hash => {
    owner = Accounts.whole().find_by_token<TokenOwner>("token_hash", hash) else return :unknown
    :found("{owner.id}", Int(owner.role))
  })
}

// ## Tables

pub type Table<T> = sql.Writable<T, sql.Everyone>

pub type Accounts {}

Accounts is tables.Shared {
  name = "account"
  fixed = ["name", "role"]
}

pub Accounts is row_ids.Table {
  Key = Int
  fn column() -> row_ids.Column { Accounts.whole().ids_in("id") }
}

pub fn all_accounts() -> Table<Accounts> { Accounts.rows() }

pub fn visible_accounts(caller: Caller) -> sql.Rows<Accounts> {
  if caller.role == :scheduler { return all_accounts().read_only() }
  all_accounts().where("id = {caller.id}").read_only()
}

pub type Agency {}
Agency is tables.Shared { name = "agency" }

pub fn agency() -> Table<Agency> { Agency.rows() }

pub type Bookings {}

Bookings is tables.Shared {
  name = "booking"
  fixed = ["client_id", "title", "hourly_cents", "terms"]
}

pub Bookings is row_ids.Table {
  Key = Int
  fn column() -> row_ids.Column { Bookings.whole().ids_in("id") }
}

pub fn all_bookings() -> Table<Bookings> { Bookings.rows() }

pub fn visible_bookings(caller: Caller) -> sql.Rows<Bookings> {
  all_bookings()
    .where(match caller.role {
      :client => "client_id = {caller.id}"
      :interpreter => """
        id in (select s.booking_id from {all_sessions()} s join {all_places()} p on p.session_id = s.id
          where p.interpreter_id = {caller.id})
        """
      :scheduler => "true"
    })
    .read_only()
}

pub type Sessions {}

Sessions is tables.Shared {
  name = "session"
  fixed = ["booking_id"]
}

pub fn all_sessions() -> Table<Sessions> { Sessions.rows() }

pub fn visible_sessions(caller: Caller) -> sql.Rows<Sessions> {
  all_sessions()
    .where(match caller.role {
      :client =>
        "booking_id in (select b.id from {all_bookings()} b where b.client_id = {caller.id})"
      :interpreter =>
        "id in (select p.session_id from {all_places()} p where p.interpreter_id = {caller.id})"
      :scheduler => "true"
    })
    .read_only()
}

pub type Places {}

Places is tables.Shared {
  name = "place"
  fixed = ["session_id", "interpreter_id"]
}

pub fn all_places() -> Table<Places> { Places.rows() }

// A place has the interpreter's rate, so a client sees none.
pub fn visible_places(caller: Caller) -> sql.Rows<Places> {
  if caller.role == :scheduler { return all_places().read_only() }
  all_places().where("interpreter_id = {caller.id}").read_only()
}

pub type Timesheets {}
Timesheets is tables.Shared { name = "timesheet" }

pub fn all_timesheets() -> Table<Timesheets> { Timesheets.rows() }

pub fn visible_timesheets(caller: Caller) -> sql.Rows<Timesheets> {
  if caller.role == :scheduler { return all_timesheets().read_only() }
  all_timesheets().where("interpreter_id = {caller.id}").read_only()
}

pub type Cancellations {}
Cancellations is tables.Shared { name = "cancellation" }

pub fn all_cancellations() -> Table<Cancellations> { Cancellations.rows() }

pub fn visible_cancellations(caller: Caller) -> sql.Rows<Cancellations> {
  if caller.role == :scheduler { return all_cancellations().read_only() }
  all_cancellations().where("interpreter_id = {caller.id}").read_only()
}

pub type OldOffsets {}
OldOffsets is tables.Shared { name = "old_offset" }

pub fn all_old_offsets() -> Table<OldOffsets> { OldOffsets.rows() }

pub type Lines {}
Lines is tables.Shared { name = "line" }

pub fn all_lines() -> Table<Lines> { Lines.rows() }

pub fn visible_lines(caller: Caller) -> sql.Rows<Lines> {
  if caller.role == :scheduler { return all_lines().read_only() }
  all_lines().where("account_id = {caller.id}").read_only()
}

pub type Statements {}
Statements is tables.Shared { name = "statement" }

pub fn all_statements() -> Table<Statements> { Statements.rows() }

pub fn visible_statements(caller: Caller) -> sql.Rows<Statements> {
  if caller.role == :scheduler { return all_statements().read_only() }
  all_statements().where("account_id = {caller.id}").read_only()
}
