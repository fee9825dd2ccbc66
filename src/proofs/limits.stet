// Why one list can hold the violations of all the checks.
part of limits

spec fn is_last_of(violations: [Violation], check: Int, place: Size) -> Bool {
  place < violations.size
    and violations[place].check == check
    and every later in place + 1..violations.size { violations[later].check != check }
}

// Changing a check's last violation changes its last spell, and no other check's.
proof fn changes_last(violations: [Violation], place: Size, changed: Violation, check: Int) {
  require is_last_of(violations, changed.check, place)

  spec was = spells_of(violations, check)
  spec now = spells_of(violations.with_item_at(place, changed), check)
  claim if check == changed.check {
    was.last() == spell_of(violations[place]) and now == was[..was.size - 1] + [spell_of(changed)]
  } else {
    now == was
  }

  (front, back) = (violations[..place], violations[place + 1..])
  splits(front, violations[place], back, check)
  splits(front, changed, back, check)
}

proof fn splits(front: [Violation], middle: Violation, back: [Violation], check: Int) {
  claim spells_of(front + [middle] + back, check)
    == spells_of(front, check)
      + (if middle.check == check { [spell_of(middle)] } else { [] })
      + spells_of(back, check)
}

// A check needs no work for a block that has nothing over its limit.
proof fn passes_over(
  checklist: Checklist,
  check: Int,
  log: [Rows],
  rows: Rows,
  track: Track,
  row: Int,
  peak: Int,
) {
  require 0 <= check < checklist.checks.size
  claim if track.agrees(checklist.scan(check, log), row)
      and peak <= checklist.checks.value[check].maximum
      and blocks.is_peak(peak, samples_in(rows, checklist.columns[check])) {
    track.agrees(checklist.scan(check, log + [rows]), row + rows.size)
  }

  (column, maximum) = (checklist.columns[check], checklist.checks.value[check].maximum)
  if peak <= maximum and blocks.is_peak(peak, samples_in(rows, column)) {
    plain_scan.skips_rows(checklist.scan(check, log), rows, column, maximum, 0, rows.size)
  }
}

proof fn order_is_ignored(a: [Violation], b: [Violation], check: Int) {
  require is_permutation(a, b)
  claim is_permutation(spells_of(a, check), spells_of(b, check))
  claim findings.seconds_in(a, check) == spells_of(b, check).sum(spell => spell.seconds)

  prove findings.seconds_in(a, check) == findings.seconds_in(b, check)
}
