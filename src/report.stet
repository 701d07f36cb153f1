// The lines that `collect` prints.
import ./copying { Missing }
import ./marking { Round }
import ./object_file
import ./scratch

pub data Summary {
  record_count: Size = 0,
  kept: Size = 0,
  rounds: Int = 0,
  missing: Int = 0,

  // Blocks read from the object file.
  survey_blocks: Int = 0,
  marking_blocks: Int = 0,
  copy_blocks: Int = 0,

  // This is the only part that depends on the allowance.
  scratch_traffic: scratch.Traffic = scratch.Traffic {},
}

pub fn round_line(number: Int, round: Round) -> Text {
  costs = "seek {round.estimate.seek}, sweep {round.estimate.sweep}"
  records = round.new_records.with_noun("new record", "new records")
  blocks = round.blocks_read.with_noun("block", "blocks")
  "round {number}: {records}; costs: {costs}; {round.plan} read {blocks}\n"
}

pub fn missing_line(missing: Missing) -> Text {
  Missing { target, source, new_source } = missing
  if source == object_file.no_record { return "missing record {target}: a root\n" }

  "missing record {target}: referred to by record {source} (now {new_source})\n"
}

pub fn Summary.lines(self) -> Text {
  total = @survey_blocks + @marking_blocks + @copy_blocks
  """
    records kept: {@kept} of {@record_count}
    missing references: {@missing}
    rounds: {@rounds}
    blocks read: {total} (survey {@survey_blocks}, marking {@marking_blocks}, copy {@copy_blocks})

    """
}
