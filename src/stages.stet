// The command's stages: sort the input into runs, merge those until they're few, and sweep.
// Each stage reads and writes in order, and does the work in between on every core.
import cores
import ./batches { Edges, SweptBatch }
import ./budget { Budget }
import ./buffer { Buffer }
import ./input { Input, Numbering }
import ./output { Output }
import ./record_sort
import ./report { Origins, Report }
import ./spill { Merge, Spill }

pub data Sorted { spilled: Spill, lines: Numbering }

// Returns the record of every entry, in few enough runs to merge at once.
pub fn sort_input(take paths: List<Path?>, temp: Path, budget: Budget) -> Sorted {
  (first_runs, _) = cores.fold_stream(
    Input.new(paths, budget.chunk_bytes),
    Input.next_chunk,
    :in_order,
    Sorted { spilled: Spill.new(temp), lines: Numbering.new() },
    chunk => {
      var packed = Buffer.new(chunk.byte_count())
      tally = chunk.pack(edit packed)
      (tally, record_sort.sorted(packed.contents()))
    },
    (edit sorted, (tally, run)) => {
      sorted.lines.add(tally)
      sorted.spilled.begin_run()
      sorted.spilled.extend_run(run)
    },
  )

  var spilled = take first_runs.spilled
  while spilled.runs.size > budget.fan_in { spilled = merge_round(spilled, temp, budget) }
  Sorted { spilled, lines: first_runs.lines }
}

// Merges each group of runs into one run of a new file.
fn merge_round(take from: Spill, temp: Path, budget: Budget) -> Spill {
  runs = copy from.runs
  var to = Spill.new(temp)
  for group in runs.chunks(budget.fan_in) {
    to.begin_run()
    (extended, merge) = cores.fold_stream(
      Merge.new(from, group, budget.block_bytes),
      Merge.next_batch,
      :in_order,
      to,
      batch => record_sort.sorted(batch),
      (edit spilled, take batch) => spilled.extend_run(batch),
    )

    to = extended
    from = merge.into_spill()
  }

  to
}

type Progress { edges: Edges, out: Output }

fn Progress.add(edit self, batch: SweptBatch, origins: Origins) {
  var rows = @edges.add(batch.first_member, origins)
  if not batch.last_member.is_empty() { @edges.finish_member(origins, edit rows) }
  @out.add(rows)
  @out.add(batch.between)
  @out.add(@edges.add(batch.last_member, origins))
}

pub fn sweep_runs(
  take spilled: Spill,
  origins: Origins,
  budget: Budget,
  take out: Output,
) -> Output {
  runs = copy spilled.runs
  (swept, _) = cores.fold_stream(
    Merge.new(spilled, runs, budget.block_bytes),
    Merge.next_batch,
    :in_order,
    Progress { edges: Edges.new(), out },
    batch => SweptBatch.of(batch, origins),
    (edit progress, take batch) => progress.add(batch, origins),
  )

  var progress = swept, rows = Report {}
  progress.edges.finish_member(origins, edit rows)
  progress.out.add(rows)
  take progress.out
}
