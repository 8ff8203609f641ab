# Snapshot Retention Thinner

An HTTP service on Postgres that tells backup agents which snapshots they may delete. SPEC.md
describes it.
