// How often a transaction may run again, how long each try waits, and what the tries are called.

pub type Retries = Int where 0 <= it <= 100
pub type Timeout = Int where 1 <= it <= 4_294_967_295  // In milliseconds.

// How many more tries a transaction may have after its first, and how long each waits for a
// verdict.
pub data RetryPolicy { retries: Retries, timeout: Timeout? }

// Tries count from 1. A scenario can't put a # in a name, so no two tries share one.
pub fn try_name(transaction: Str, number: Int) -> Text {
  if number == 1 { transaction } else { "{transaction}#{number}" }
}

pub fn try_number(name: Str) -> Int {
  (_, some(digits)) = name.cut('#') else return 1
  digits.to_int() else panic("only try_name puts a # in a name")
}

// The transaction that the try with this name belongs to.
pub fn transaction_of(name: Str) -> Str { name.cut('#').0 }
