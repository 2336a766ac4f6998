// Keeps Postgres from reusing a plan where that could take minutes.
import server/db { Tx }

// Has each statement in `work` planned for its own values, and for the tables as they are now. A
// plan that was cached while they were small could scan one for each cell. Only read in `work`,
// since a foreign key's check would be planned again for every row.
pub fn afresh<R, E>(edit tx: Tx, work: fn(edit Tx) -> R fails E) -> R {
  _ = tx.one<Text>("select set_config('plan_cache_mode', 'force_custom_plan', true)")
  answer = work(edit tx)
  _ = tx.one<Text>("select set_config('plan_cache_mode', 'auto', true)")
  answer
}
