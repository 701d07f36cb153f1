import ./plan { Estimate }

const not_digit = ascii_set_where(c => c is not '0'..='9')

// What a script gets if it takes each run of digits for a number.
fn numbers_in(text: Str) -> List<Text> {
  text.split_in(not_digit).filter(part => not part.is_empty()).map(part => copy part)
}

test "a script can read back every number in a round's line" (
  number: Size,
  new_records: Size,
  seek: u64,
  sweep: u64,
  blocks_read: Size,
) {
  estimate = Estimate { seek, sweep }
  line = round_line(number, Round { new_records, estimate, plan: each(:seek, :sweep), blocks_read })
  expect numbers_in(line) == ["{number}", "{new_records}", "{seek}", "{sweep}", "{blocks_read}"]
}

test "a script can read back every number in a missing record's line" (missing: Link) {
  Link { target, source, new_source } = missing
  referrer: List<Text> = if source == 0 { [] } else { ["{source}", "{new_source}"] }
  expect numbers_in(missing_line(missing)) == ["{target}"] + referrer
}

test "a script can read back every number in the summary" (counts: [Size; 7]) {
  [kept, record_count, missing, rounds, survey_blocks, marking_blocks, copy_blocks] = counts
  summary = Summary {
    record_count,
    kept,
    rounds,
    missing,
    survey_blocks,
    marking_blocks,
    copy_blocks,
  }

  total: Int = survey_blocks + marking_blocks + copy_blocks
  printed = [kept, record_count, missing, rounds, total, survey_blocks, marking_blocks, copy_blocks]
  expect numbers_in(summary.lines()) == printed.map(count => "{count}")
}
