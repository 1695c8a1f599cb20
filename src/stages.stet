// The command's stages: sort the input into runs, merge those until they're few, and sweep.
import ./budget { Budget }
import ./input { Input }
import ./output { Output }
import ./point_sort
import ./report { FileNames, Report }
import ./spill { Merge, Spill }
import ./sweep { Sweep }

// Returns the points of every entry, in few enough runs to merge at once.
pub fn sort_input(take paths: List<Path?>, temp: Path, budget: Budget) -> Spill {
  var source = Input.new(paths, budget.chunk_bytes), spilled = Spill.new(temp)
  while source.next_chunk() is some(chunk) {
    spilled.begin_run()
    spilled.extend_run(point_sort.sorted(chunk.to_points()))
  }

  while spilled.runs.size > budget.fan_in { spilled = merge_round(spilled, temp, budget) }
  spilled
}

// Merges each group of runs into one run of a new file.
fn merge_round(take from: Spill, temp: Path, budget: Budget) -> Spill {
  runs = copy from.runs
  var to = Spill.new(temp)
  for group in runs.chunks(budget.fan_in) {
    var merge = Merge.new(from, group, budget.block_bytes)
    to.begin_run()
    while merge.next_batch() is some(batch) { to.extend_run(point_sort.sorted(batch)) }
    from = merge.into_spill()
  }

  to
}

pub fn sweep_runs(
  take spilled: Spill,
  files: FileNames,
  budget: Budget,
  take out: Output,
) -> Output {
  runs = copy spilled.runs
  var merge = Merge.new(spilled, runs, budget.block_bytes), sweeper = Sweep.new()
  while merge.next_batch() is some(batch) {
    var rows = Report {}
    sweeper.add_points(point_sort.sorted(batch), files, edit rows)
    out.add(rows)
  }

  var rows = Report {}
  sweeper.finish_member(files, edit rows)
  out.add(rows)
  out
}
