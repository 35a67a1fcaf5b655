// What a try is, how often a transaction may run again, and how long each try waits.

// A try is one run of a transaction's statements. `transaction` is that transaction's place among
// the scenario's, and its tries count from 1.
pub data TryId { transaction: Size, number: Size }

pub type Retries = Int where 0 <= it <= 100
pub type Timeout = Int where 1 <= it <= 4_294_967_295  // In milliseconds.

// How many more tries a transaction may have after its first, and how long each waits for a
// verdict.
pub data RetryPolicy { retries: Retries, timeout: Timeout? }
