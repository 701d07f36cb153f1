// The lines that `collect` prints.
import ./copying { Link }
import ./marking { Round }
import ./object_file
import ./scratch

pub data Summary {
  record_count: Size = 0,
  kept: Size = 0,
  rounds: Int = 0,
  missing: Int = 0,

  // Those of them whose ids were to be kept, but are other records' in the copy.
  lost_ids: Int = 0,

  // Blocks read from the object file.
  survey_blocks: Int = 0,
  marking_blocks: Int = 0,
  copy_blocks: Int = 0,

  // This is the only part that depends on the allowance.
  scratch_traffic: scratch.Traffic = scratch.Traffic {},
}

// Scripts read the report, so its numbers are plain digits. `with_noun` would put in commas.
fn counted(count: Int, noun: Str) -> Text {
  if count == 1 { "1 {noun}" } else { "{count} {noun}s" }
}

pub fn round_line(number: Int, round: Round) -> Text {
  costs = "seek {round.estimate.seek}, sweep {round.estimate.sweep}"
  records = counted(round.new_records, "new record")
  blocks = counted(round.blocks_read, "block")
  "round {number}: {records}; costs: {costs}; {round.plan} read {blocks}\n"
}

pub fn missing_line(missing: Link) -> Text {
  Link { target, source, new_source } = missing
  if source == object_file.no_record { return "missing record {target}: a root\n" }

  "missing record {target}: referred to by record {source} (now {new_source})\n"
}

pub fn Summary.lines(self) -> Text {
  total = @survey_blocks + @marking_blocks + @copy_blocks
  """
    records kept: {@kept} of {@record_count}
    missing references: {@missing}
    rounds: {@rounds}
    blocks read: {total} (survey {@survey_blocks}, marking {@marking_blocks}, copy {@copy_blocks})

    """
}
