// The routes for holds, which keep snapshots that the policy wouldn't.
import error
import format { Flat }
import json { Json }
import sql { Row }
import time
import server/db { Tx }
import server/http { Created }
import server/row
import server/row_ids { Id }
import server/verbs { Verbs }
import ./access { Admin, Agent, Holder, Holds, Machines, OneMachine }
import ./alerts { HoldLoss, Loss }
import ./coverage { Hold, Scope }
import ./expiry
import ./history { History, Snapshot }
import ./machines
import ./names { Name }
import ./retention
import ./snapshots

const max_per_holder = 100

pub fn add_routes(edit router: http.Router<Text>) {
  router.with(snapshots.room_for_full_machine, slow => {
    slow.change("POST /machines/:id/holds", place_as_admin)
    slow.read("GET /machines/:id/holds", list_as_admin)
    slow.change("DELETE /machines/:id/holds/:hold", release_as_admin)
    slow.with(http.Options { caller_kinds: ["device"] }, agents => {
      agents.change("POST /holds", place_as_agent)
      agents.read("GET /holds", list_as_agent)
      agents.change("DELETE /holds/:hold", release_as_agent)
    })
  })
}

const year_0 = Moment.from_seconds(-62_167_219_200)
const year_10000 = Moment.from_seconds(253_402_300_800)

// A hold's times are shown in UTC, where RFC 3339 only has four digits for the year.
type NewTime = Moment where year_0 <= it < year_10000, "must be in the years 0000 to 9999, in UTC"

data NewHold is Json {
  reason: Name,
  snapshot: Name?,
  taken_from: NewTime?,
  taken_before: NewTime?,
  expires_at: NewTime?,
}
  where (snapshot is none) != (taken_from is none), "must have either snapshot or taken_from",
    if taken_before is some(end) { taken_from is some(start) and start < end } else { true },
    "may only have a taken_before that's later than taken_from"

data SavedHold is Row {
  hold: Hold,
  reason: Text,
  placed_by: Holder,
  placed_at: Moment,
  expires_at: Moment?,
}

data ShownHold is Json {
  id: Id<Holds>,
  reason: Text,
  snapshot: Text?,
  taken_from: Moment?,
  taken_before: Moment?,
  by: Holder,
  placed_at: Moment,
  expires_at: Moment?,
  covers: Int,
}

data Placed is Json { hold: Flat<ShownHold>, rescued: List<Text> }
data Listed is Json { holds: List<ShownHold> }

fn place_as_admin(admin: Admin, edit tx: Tx, id: Id<Machines>, new: NewHold) -> Created<Placed> {
  _ = machines.lock_active(edit tx, admin, id)
  Created(place(edit tx, access.any_machine(admin, id), :admin, new))
}

fn list_as_admin(admin: Admin, id: Id<Machines>) -> Listed {
  list(access.any_machine(admin, id), :admin)
}

fn release_as_admin(admin: Admin, edit tx: Tx, id: Id<Machines>, hold: Id<Holds>) {
  machine = access.any_machine(admin, id)

  // An unknown hold gets 404, even if the machine is retired.
  _ = error.found(tx.one<Int>("select id from {machine.holds(:admin)} where id = {hold}"))
  _ = machines.lock_active(edit tx, admin, id)
  release(edit tx, machine, :admin, hold)
}

fn place_as_agent(agent: Agent, edit tx: Tx, new: NewHold) -> Created<Placed> {
  machine = access.lock_own_machine(edit tx, agent)
  Created(place(edit tx, machine, :agent, new))
}

fn list_as_agent(agent: Agent) -> Listed { list(access.own_machine(agent), :agent) }

fn release_as_agent(agent: Agent, edit tx: Tx, hold: Id<Holds>) {
  machine = access.lock_own_machine(edit tx, agent)
  release(edit tx, machine, :agent, hold)
}

// True if the time, if there is one, can be written in RFC 3339, in UTC, and read again unchanged.
spec fn reads_back(given: Moment?) -> Bool {
  if given is some(moment) { time.parse(time.format(moment)) == some(moment) } else { true }
}

// The machine is locked, so its holds' ids are in the order that they were placed.
fn place(edit tx: Tx, machine: OneMachine, holder: Holder, new: NewHold) -> Placed {
  claim if succeeds and new.expires_at is some(end) {
    any Tx.one<Moment>(_, _) returned found { found is some(now) and now < end }
  }

  claim if succeeds {
    reads_back(new.taken_from) and reads_back(new.taken_before) and reads_back(new.expires_at)
  }

  now = row.required(tx.one<Moment>("select clock_timestamp()"))
  if new.expires_at is some(end) and end <= now {
    fail error.with_field(error.bad_request("must be in the future"), "expires_at")
  }

  expiry.drop_expired_holds(edit tx, machine)
  rows = machine.writable_holds(holder)
  count = row.required(tx.one<Int>("select count(*) from {rows} where placed_by = {holder}"))
  if count >= max_per_holder {
    fail error.conflict("There are too many holds, so release one first.", code: "too_many_holds")
  }

  known = snapshots.read_history(edit tx, machine)
  scope = new.scope_in(known)
    else fail error.conflict("No snapshot on record has that name.", code: "unknown_snapshot")

  policy = snapshots.read_policy(edit tx, machine)
  standing = snapshots.read_holds(edit tx, machine)
  saved = row.required(tx.execute_one<SavedHold>("""
    insert into {rows.under_parent(machine.id)}
      (placed_by, placed_at, expires_at, reason, snapshot, taken_from, taken_before)
    values ({holder}, {now}, {new.expires_at}, {new.reason}, {scope.snapshot},
      {scope.taken_from}, {scope.taken_before})
    returning *
    """))

  Placed {
    hold: Flat(saved.shown(known)),
    rescued: retention.rescued_by(saved.hold, known, policy, standing),
  }
}

fn list(machine: OneMachine, holder: Holder) -> Listed {
  (saved, known) = db.snapshot(tx => {
    _ = error.found(tx.one<Int>("select id from {machine.row()}"))
    rows = tx.all<SavedHold>("select * from {machine.holds(holder)} order by id")
    (rows, snapshots.read_history(edit tx, machine))
  })

  Listed { holds: saved.map(hold => hold.shown(known)) }
}

fn release(edit tx: Tx, machine: OneMachine, holder: Holder, hold: Id<Holds>) {
  tx.must_change("delete from {machine.writable_holds(holder)} where id = {hold}")
  expiry.drop_expired_holds(edit tx, machine)
}

// Returns none if the hold names a snapshot that isn't on record.
fn NewHold.scope_in(self, known: History) -> Scope? {
  claim (result is none)
    == (@snapshot is some(name) and not known.snapshots.any(taken => taken.name == name))

  // Of what's on record, a hold on a name covers that snapshot and no other.
  claim if result is some(scope) and @snapshot is some(name) {
    every taken in known.snapshots { scope.covers(taken) == (taken.name == name) }
  }

  claim if result is some(scope) {
    scope.snapshot == @snapshot
      and scope.taken_before == @taken_before
      and (@snapshot is not none or @taken_from == some(scope.taken_from))
  }

  taken_from = if @snapshot is some(name) {
    known.snapshots.first_where(taken => taken.name == name)?.taken_at
  } else {
    @taken_from
  }

  Scope { snapshot: @snapshot, taken_from: try taken_from, taken_before: @taken_before }
}

fn SavedHold.shown(self, known: History) -> ShownHold {
  scope = @hold.scope
  ShownHold {
    id: Id<Holds>(@hold.id),
    reason: @reason,
    snapshot: scope.snapshot,
    taken_from: if scope.snapshot is none { some(scope.taken_from) } else { none },
    taken_before: scope.taken_before,
    by: @placed_by,
    placed_at: @placed_at,
    expires_at: @expires_at,
    covers: known.snapshots.count(taken => scope.covers(taken)),
  }
}

// ## Losing a held snapshot

// `known` is what was on record before the report. The mail is queued in the report's transaction,
// so a crash can't lose or repeat it.
pub fn note_deletions(edit tx: Tx, machine: OneMachine, known: History, deleted: [Name]) {
  // One mail is queued if any hold lost a snapshot, and otherwise none.
  claim alerts.add_loss.calls.size <= 1
  claim before alerts.add_loss(_, loss) {
    not loss.holds.is_empty()
      and any Tx.all<SavedHold>(_, _) returned rows {
        loss.holds == losses(rows, known.snapshots, deleted)
      }
  }

  claim if succeeds and not deleted.is_empty() {
    any Tx.all<SavedHold>(_, _) returned rows {
      losses(rows, known.snapshots, deleted).is_empty() or alerts.add_loss returned _
    }
  }

  if deleted.is_empty() { return }
  standing = tx.all<SavedHold>("select * from {machine.all_holds()} order by id")
  holds = losses(standing, known.snapshots, deleted)
  if holds.is_empty() { return }
  name = row.required(tx.one<Text>("select name from {machine.row()}"))
  alerts.add_loss(edit tx, Loss { machine_id: machine.id.value, name, holds })
}

spec fn count_lost(hold: Hold, known: [Snapshot], deleted: [Text]) -> Int {
  known.count(taken => deleted.has(taken.name) and hold.scope.covers(taken))
}

fn losses(standing: [SavedHold], known: [Snapshot], deleted: [Name]) -> List<HoldLoss> {
  // Each hold that lost snapshots is listed with its reason and their number, and no other is.
  claim every saved in standing {
    count_lost(saved.hold, known, deleted) == 0 or result.any(loss => {
      loss.id == saved.hold.id
        and loss.reason == saved.reason
        and loss.count == count_lost(saved.hold, known, deleted)
    })
  }

  claim every loss in result {
    loss.count > 0 and any saved in standing {
      loss.id == saved.hold.id and loss.count == count_lost(saved.hold, known, deleted)
    }
  }

  if standing.is_empty() { return [] }
  names = Set<Text>.of(deleted)
  gone = known.filter(taken => names.has(taken.name))
  standing.filter_map(saved => {
    count = gone.count(taken => saved.hold.scope.covers(taken))
    if count > 0 {
      some(HoldLoss { id: saved.hold.id, reason: saved.reason, count })
    } else {
      none
    }
  })
}
