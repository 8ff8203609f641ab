// The routes for holds, which keep snapshots that the policy wouldn't.
import error
import format { Flat }
import json { Json }
import time
import server/db { Tx }
import server/http { Created }
import server/row
import server/row_ids { Id }
import server/verbs { Verbs }
import ./access { Admin, Agent, Holder, Holds, Machines, OneMachine }
import ./coverage { Scope }
import ./expiry
import ./history { History }
import ./machines
import ./names { Name }
import ./records { SavedHold }
import ./retention

const max_per_holder = 100

pub fn add_routes(edit router: http.Router<Text>) {
  router.with(records.room_for_full_machine, slow => {
    slow.change("POST /machines/:id/holds", place_as_admin)
    slow.read("GET /machines/:id/holds", list_as_admin)
    slow.change("DELETE /machines/:id/holds/:hold", release_as_admin)
    slow.with(http.Options { caller_kinds: ["device"] }, agents => {
      agents.change("POST /holds", place_as_agent)
      agents.read("GET /holds", list_as_agent)
      agents.change("DELETE /holds/:hold", release_as_agent)
    })
  })
}

const year_0 = Moment.from_seconds(-62_167_219_200)
const year_10000 = Moment.from_seconds(253_402_300_800)

// A hold's times are shown in UTC, where RFC 3339 only has four digits for the year.
type NewTime = Moment where year_0 <= it < year_10000, "must be in the years 0000 to 9999, in UTC"

data NewHold is Json {
  reason: Name,
  snapshot: Name?,
  taken_from: NewTime?,
  taken_before: NewTime?,
  expires_at: NewTime?,
}
  where (snapshot is none) != (taken_from is none), "must have either snapshot or taken_from",
    if taken_before is some(end) { taken_from is some(start) and start < end } else { true },
    "may only have a taken_before that's later than taken_from"

data ShownHold is Json {
  id: Id<Holds>,
  reason: Text,
  snapshot: Text?,
  taken_from: Moment?,
  taken_before: Moment?,
  by: Holder,
  placed_at: Moment,
  expires_at: Moment?,
  covers: Int,
}

data Placed is Json { hold: Flat<ShownHold>, rescued: List<Text> }
data Listed is Json { holds: List<ShownHold> }

fn place_as_admin(admin: Admin, edit tx: Tx, id: Id<Machines>, new: NewHold) -> Created<Placed> {
  machines.lock_active(edit tx, admin, id)
  Created(place(edit tx, access.any_machine(admin, id), :admin, new))
}

fn list_as_admin(admin: Admin, id: Id<Machines>) -> Listed {
  list(access.any_machine(admin, id), :admin)
}

fn release_as_admin(admin: Admin, edit tx: Tx, id: Id<Machines>, hold: Id<Holds>) {
  machine = access.any_machine(admin, id)

  // An unknown hold gets 404, even if the machine is retired.
  _ = error.found(tx.one<Int>("select id from {machine.standing_holds(:admin)} where id = {hold}"))
  machines.lock_active(edit tx, admin, id)
  release(edit tx, machine, :admin, hold)
}

fn place_as_agent(agent: Agent, edit tx: Tx, new: NewHold) -> Created<Placed> {
  machine = access.lock_own_machine(edit tx, agent)
  Created(place(edit tx, machine, :agent, new))
}

fn list_as_agent(agent: Agent) -> Listed { list(access.own_machine(agent), :agent) }

fn release_as_agent(agent: Agent, edit tx: Tx, hold: Id<Holds>) {
  machine = access.lock_own_machine(edit tx, agent)
  release(edit tx, machine, :agent, hold)
}

// True if the time, if there is one, can be written in RFC 3339, in UTC, and read again unchanged.
spec fn reads_back(given: Moment?) -> Bool {
  if given is some(moment) { time.parse(time.format(moment)) == some(moment) } else { true }
}

// The machine is locked, so its holds' ids are in the order that they were placed.
fn place(edit tx: Tx, machine: OneMachine, holder: Holder, new: NewHold) -> Placed {
  claim if succeeds and new.expires_at is some(end) {
    any Tx.one<Moment>(_, _) returned found { found is some(now) and now < end }
  }

  claim if succeeds {
    reads_back(new.taken_from) and reads_back(new.taken_before) and reads_back(new.expires_at)
  }

  now = row.required(tx.one<Moment>("select clock_timestamp()"))
  if new.expires_at is some(end) and end <= now {
    fail error.with_field(error.bad_request("must be in the future"), "expires_at")
  }

  expiry.drop_expired_holds(edit tx, machine)
  rows = machine.writable_standing_holds(holder)
  count = row.required(tx.one<Int>("select count(*) from {rows} where placed_by = {holder}"))
  if count >= max_per_holder {
    fail error.conflict("There are too many holds, so release one first.", code: "too_many_holds")
  }

  known = records.read_history(edit tx, machine)
  scope = new.scope_in(known)
    else fail error.conflict("No snapshot on record has that name.", code: "unknown_snapshot")

  policy = records.read_policy(edit tx, machine)
  earlier = records.read_holds_in_plan(edit tx, machine)
  saved = row.required(tx.execute_one<SavedHold>("""
    insert into {rows.under_parent(machine.id)}
      (placed_by, placed_at, expires_at, reason, snapshot, taken_from, taken_before)
    values ({holder}, {now}, {new.expires_at}, {new.reason}, {scope.snapshot},
      {scope.taken_from}, {scope.taken_before})
    returning *
    """))

  Placed {
    hold: Flat(show(saved, known)),
    rescued: retention.rescued_by(saved.hold, known, policy, earlier),
  }
}

fn list(machine: OneMachine, holder: Holder) -> Listed {
  (saved, known) = db.snapshot(tx => {
    _ = error.found(tx.one<Int>("select id from {machine.row()}"))
    rows = tx.all<SavedHold>("select * from {machine.standing_holds(holder)} order by id")
    (rows, records.read_history(edit tx, machine))
  })

  Listed { holds: saved.map(hold => show(hold, known)) }
}

fn release(edit tx: Tx, machine: OneMachine, holder: Holder, hold: Id<Holds>) {
  tx.must_change("delete from {machine.writable_standing_holds(holder)} where id = {hold}")
  expiry.drop_expired_holds(edit tx, machine)
}

// Returns none if the hold names a snapshot that isn't on record.
fn NewHold.scope_in(self, known: History) -> Scope? {
  claim (result is none)
    == (@snapshot is some(name) and not known.snapshots.any(taken => taken.name == name))

  // Of what's on record, a hold on a name covers that snapshot and no other.
  claim if result is some(scope) and @snapshot is some(name) {
    every taken in known.snapshots { scope.covers(taken) == (taken.name == name) }
  }

  claim if result is some(scope) {
    scope.snapshot == @snapshot
      and scope.taken_before == @taken_before
      and (@snapshot is not none or @taken_from == some(scope.taken_from))
  }

  taken_from = if @snapshot is some(name) {
    known.snapshots.first_where(taken => taken.name == name)?.taken_at
  } else {
    @taken_from
  }

  Scope { snapshot: @snapshot, taken_from: try taken_from, taken_before: @taken_before }
}

fn show(saved: SavedHold, known: History) -> ShownHold {
  scope = saved.hold.scope
  ShownHold {
    id: Id<Holds>(saved.hold.id),
    reason: saved.reason,
    snapshot: scope.snapshot,
    taken_from: if scope.snapshot is none { some(scope.taken_from) } else { none },
    taken_before: scope.taken_before,
    by: saved.placed_by,
    placed_at: saved.placed_at,
    expires_at: saved.expires_at,
    covers: known.snapshots.count(taken => scope.covers(taken)),
  }
}
