// Policies for the other tests.
pub const one_try = RetryPolicy { retries: 0, timeout: none }

pub fn without_timeout(retries: Retries) -> RetryPolicy { RetryPolicy { retries, timeout: none } }
