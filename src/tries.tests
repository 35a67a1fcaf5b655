// Tries and policies for the other tests.
import ./scenario { Scenario }

pub fn first_try(transaction: Size) -> TryId { TryId { transaction, number: 1 } }

// The try that the output calls by this name, such as "buy#2".
pub fn try_named(plan: Scenario, name: Str) -> TryId {
  (transaction, number) = name.cut('#')
  TryId {
    transaction: plan.transactions.find_where(known => known.name == transaction)
      else panic("the scenario has no such transaction"),
    number: number?.to_int() else 1,
  }
}

pub const one_try = RetryPolicy { retries: 0, timeout: none }

pub fn without_timeout(retries: Retries) -> RetryPolicy { RetryPolicy { retries, timeout: none } }
