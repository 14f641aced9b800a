// The package's rules from end to end, as a caller sees them. This file is only here for its
// proofs, and users can't import it.
import ./recall_filter { Answer, Filter }

pub type Call =
  | add(Text)
  | withdraw(Text)
  | bulletin(List<Text>, List<Text>)
  | check(Text)
  | check_all(List<Text>)

// After any calls at all, a number is called recalled exactly when it was listed or added, and not
// withdrawn since. The claim uses none of the filter's own terms, so a mistake in those can't hide
// one in the code.
pub fn answer_after(
  recalled: [Str],
  seed: u64,
  planned: Size,
  remember: Size,
  calls: [Call],
  serial: Str,
) -> Answer {
  claim (result == :recalled) == is_in_force(serial, recalled, calls)

  var filter = filter_after(recalled, seed, planned, remember, calls)
  filter.check(serial)
}

// The same is true of each number in a list.
pub fn answers_after(
  recalled: [Str],
  seed: u64,
  planned: Size,
  remember: Size,
  calls: [Call],
  serials: [Str],
) -> List<Answer> {
  claim result.size == serials.size
  claim every at, serial in serials {
    (result[at] == :recalled) == is_in_force(serial, recalled, calls)
  }

  var filter = filter_after(recalled, seed, planned, remember, calls)
  filter.check_all(serials)
}

// Asking again right away about an innocent number costs no slow read, unless a slot that it
// matches has no fingerprint that rejects it.
pub fn cost_of_asking_again(edit filter: Filter, serial: Str) -> Int {
  claim result == 0 or filter.is_recalled(serial) or (old filter).cannot_reject(serial)

  _ = filter.check(serial)
  before = filter.counts.slow_reads
  _ = filter.check(serial)
  filter.counts.slow_reads - before
}

// After any calls at all, asking again right away about a recalled number is free exactly when the
// caller allowed some to be remembered.
pub fn cost_of_ringing_back(
  recalled: [Str],
  seed: u64,
  planned: Size,
  remember: Size,
  calls: [Call],
  serial: Str,
) -> Int {
  claim if is_in_force(serial, recalled, calls) { (result == 0) == (remember > 0) }

  var filter = filter_after(recalled, seed, planned, remember, calls)
  _ = filter.check(serial)
  before = filter.counts.slow_reads
  _ = filter.check(serial)
  filter.counts.slow_reads - before
}

// An owner whose unit was repaired is never told the old news, and a new recall is confirmed anew.
pub fn is_old_news_repeated(edit filter: Filter, serial: Str, is_recalled_again: Bool) -> Bool {
  claim not result

  _ = filter.check(serial)
  _ = filter.withdraw(serial)
  if is_recalled_again { _ = filter.add(serial) }
  before = filter.counts.slow_reads
  filter.check(serial) == :recalled and filter.counts.slow_reads == before
}

// Nobody is told something new because someone else's unit was repaired.
pub fn withdrawal_changes_answer(edit filter: Filter, repaired: Str, serial: Str) -> Bool {
  claim if result { serial == repaired }

  before = filter.check(serial)
  _ = filter.withdraw(repaired)
  filter.check(serial) != before
}

// Nor does a bulletin touch a number that it doesn't name, whether or not it's refused.
pub fn bulletin_changes_answer(
  edit filter: Filter,
  recalls: [Str],
  withdrawals: [Str],
  serial: Str,
) -> Bool {
  claim if result { recalls.has(serial) or withdrawals.has(serial) }

  before = filter.check(serial)
  _ = filter.apply_bulletin(recalls, withdrawals) catch _ {}
  filter.check(serial) != before
}

fn filter_after(
  recalled: [Str],
  seed: u64,
  planned: Size,
  remember: Size,
  calls: [Call],
) -> Filter {
  claim every serial: Str {
    result.is_recalled(serial) == is_in_force(serial, recalled, calls)
  }

  // It never remembers more than the caller allowed.
  claim result.remember_limit() == remember and result.remembered_count() <= remember

  var filter = Filter.of(recalled, seed, planned, remember)
  for call in calls {
    match call {
      :add(serial) => _ = filter.add(serial)
      :withdraw(serial) => _ = filter.withdraw(serial)
      :bulletin(recalls, withdrawals) => _ = filter.apply_bulletin(recalls, withdrawals) catch _ {}
      :check(serial) => _ = filter.check(serial)
      :check_all(serials) => _ = filter.check_all(serials)
    }
  }

  filter
}

// Whether a number's recall stands. The latest call that recalled or withdrew it decides.
spec fn is_in_force(serial: Str, recalled: [Str], calls: [Call]) -> Bool {
  latest = calls.last() else return recalled.has(serial)
  was_in_force = is_in_force(serial, recalled, calls[..calls.size - 1])
  match latest {
    :add(added) => was_in_force or added == serial
    :withdraw(withdrawn) => was_in_force and withdrawn != serial
    :bulletin(recalls, withdrawals) if recalls.any(other => withdrawals.has(other)) => was_in_force
    :bulletin(recalls, withdrawals) =>
      recalls.has(serial) or (was_in_force and not withdrawals.has(serial))
    :check(_) | :check_all(_) => was_in_force
  }
}
