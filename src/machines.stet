// The admin's routes for machines and their policies.
import error
import json { Json }
import sql { Row }
import server/api_keys_sql
import server/db { Page, Tx }
import server/http { Created }
import server/owned
import server/row_ids { Id }
import server/verbs { Verbs }
import ./access { Admin, Machines }
import ./database
import ./expiry
import ./names { Name }
import ./policy { Policy }
import ./silence

pub fn add_routes(edit router: http.Router<Text>) {
  router.change("POST /machines", add_machine)
  router.read("GET /machines", list_machines)
  router.query("GET /machines/:id", show_machine)
  router.change("PUT /machines/:id/policy", set_policy)
  router.change("POST /machines/:id/retire", retire)
}

data NewMachine is Json { name: Name, policy: Policy }

pub data Machine is Json, Row {
  id: Id<Machines>,
  name: Text,
  policy: Policy,
  last_report_at: Moment?,
  retired_at: Moment?,
}

pub Machine is row_ids.Searchable { skip policy }

fn add_machine(admin: Admin, edit tx: Tx, new: NewMachine) -> Created<Machine> {
  Policy { daily, weekly, monthly, time_zone, max_silence_seconds } = new.policy
  added = tx.execute_one<Machine>("""
    insert into {access.machines_for(admin)}
      (name, daily, weekly, monthly, time_zone, max_silence_seconds)
    values ({new.name}, {daily}, {weekly}, {monthly}, {time_zone}, {max_silence_seconds})
    on conflict do nothing returning *
    """)
    else fail error.conflict("Another machine has that name.", code: "name_taken")

  silence.reset_deadline(edit tx, access.any_machine(admin, added.id))
  Created(added)
}

fn list_machines(admin: Admin, paging: owned.Wanted<100>) -> Page<Machine> {
  db.page<Machine>(access.machines_for(admin), "id", paging.page())
}

fn show_machine(admin: Admin, edit tx: Tx, id: Id<Machines>) -> Machine {
  error.found(tx.find<Machine>(access.machines_for(admin), id))
}

fn set_policy(admin: Admin, edit tx: Tx, id: Id<Machines>, wanted: Policy) -> Machine {
  machine = lock_active(edit tx, admin, id)
  _ = silence.read_clock_and_alert(edit tx, access.any_machine(admin, id))
  changed = Machine { ..copy machine, policy: wanted }
  tx.save(access.machines_for(admin), machine, changed)
  silence.note_new_policy(edit tx, access.any_machine(admin, id))
  expiry.drop_expired_holds(edit tx, access.any_machine(admin, id))
  changed
}

// Its snapshots stay on record, so that the admin can see what's left in storage.
fn retire(admin: Admin, edit tx: Tx, id: Id<Machines>) {
  claim if succeeds {
    any api_keys_sql.revoke_device_keys(_, device, key) returned _ {
      device == "{id}" and key is none
    }
  }

  lock_keys(edit tx, admin, id)
  api_keys_sql.revoke_device_keys(edit tx, "{id}")

  // Its holds stop expiring at `retired_at`. If that were from before a wait for the lock, one that
  // expired during the wait would come back.
  _ = error.found(tx.find_for_update<Machine>(access.machines_for(admin), id))
  now = silence.read_clock_and_alert(edit tx, access.any_machine(admin, id))
  tx.must_change("""
    update {access.machines_for(admin)}
    set retired_at = coalesce(retired_at, {now}), alert_at = null
    where id = {id}
    """)
}

// Call this before changing the machine's keys, and lock the machine after that. Until `tx` ends,
// nobody else can change its keys, so none is added behind a revocation.
pub fn lock_keys(edit tx: Tx, _: Admin, id: Id<Machines>) {
  tx.execute(database.named_lock("keys of machine {id}"))
}

// Locks the machine until `tx` ends, and fails if it's unknown or retired.
pub fn lock_active(edit tx: Tx, admin: Admin, id: Id<Machines>) -> ignorable Machine {
  claim if succeeds { result.retired_at is none }
  claim if succeeds {
    any Tx.find_for_update<Machine>(_, _, _) returned found { found == some(result) }
  }

  machine = error.found(tx.find_for_update<Machine>(access.machines_for(admin), id))
  if machine.retired_at is none { return machine }
  fail error.conflict("That machine has been retired.", code: "retired")
}
