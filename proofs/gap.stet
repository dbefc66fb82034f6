// Why a search of the reserved numbers gives the same distance as counting one number at a time.

part of gap

spec fn are_skipped(reserved: [Int], run: Run) -> Bool {
  is_ascending(reserved)
    and (every number in reserved { run.skips(number) })
    and every number in run.rules.reserved {
      if run.skips(number) { reserved.has(number) }
    }
}

// Exactly `passed` of the reserved numbers are at or below `number`.
spec fn has_passed(number: Int, passed: Int, reserved: [Int]) -> Bool {
  0 <= passed <= reserved.size
    and (passed == 0 or reserved[passed - 1] <= number)
    and (passed == reserved.size or number < reserved[passed])
}

proof fn measuring(number: Int, passed: Int, reserved: [Int], run: Run) {
  require are_skipped(reserved, run), number >= run.below, has_passed(number, passed, reserved)
  decreases number - run.below
  claim run.distance_to(number) == number - run.below - passed, run.distance_to(number) >= 0

  if number > run.below {
    if passed > 0 and reserved[passed - 1] == number {
      measuring(number - 1, passed - 1, reserved, run)
    } else {
      measuring(number - 1, passed, reserved, run)
    }
  }
}
