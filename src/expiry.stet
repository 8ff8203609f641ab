// Takes expired holds out of a machine's plan.
//
// A hold ends at its `expires_at`, when it leaves `standing_holds`. But asking twice has to give
// the same list, so no timer may change a plan. The hold stays in `holds_in_plan` until a request
// that may change the list anyway: a report, a new policy, or one that places or releases a hold. A
// request that's refused is rolled back, and so leaves the plan as it was.
import server/db { Tx }
import ./access { OneMachine }

// Call this once the machine is locked, and before working anything out from its holds.
pub fn drop_expired_holds(edit tx: Tx, machine: OneMachine) {
  tx.execute("delete from {machine.expired_holds()}")
}
