// The command's stages: sort the input into runs, merge those until they're few, and sweep.
// Each stage hands out its work in order, does it on every core, and collects the results in order.
import cores
import ./batches { Edges, SweptBatch }
import ./budget { Budget, spill_file_count }
import ./buffer { Buffer }
import ./feeds { Feed }
import ./input { Input }
import ./merge { Merge }
import ./numbering { Numbering }
import ./output { Output }
import ./record_sort
import ./records
import ./report { Origins }
import ./rounding { Precision }
import ./spill { Run, Space, Spill, Spilled }

pub data Sorted { spilled: Spilled, runs: List<Run>, lines: Numbering, record_count: Int }

// Returns the record of every row, in few enough runs to merge at once.
pub fn sort_input(take feeds: List<Feed>, began: Moment, temp: Path, budget: Budget) -> Sorted {
  var sorted = spill_runs(Input.new(feeds, began, budget), temp)
  while sorted.runs.size > budget.fan_in() { sorted = merge_round(sorted, temp, budget) }
  sorted
}

// Sorts each chunk into a run.
fn spill_runs(take chunks: Input, temp: Path) -> Sorted {
  to = Spill.new(temp, spill_file_count(chunks.known_bytes))
  ((runs, lines, record_count), _) = with Space = to.empty_space() {
    cores.fold_stream(
      chunks,
      Input.next_chunk,
      :in_order,
      (List<Run>(), Numbering.new(), 0),
      chunk => {
        var packed = Buffer.new()
        tally = chunk.pack(edit packed)
        order = record_sort.order(packed.contents(), tally.line_count)
        (to.write(packed.contents(), order), tally, order.size)
      },
      (edit done, (run, tally, count)) => {
        done.0.push(run)
        done.1.add(tally)
        done.2 += count
      },
    )
  }

  Sorted { spilled: to.finish(runs), runs, lines, record_count }
}

// Merges each group of runs into one run of a new file.
fn merge_round(take sorted: Sorted, temp: Path, budget: Budget) -> Sorted {
  to = Spill.new(temp, 1)
  var from = take sorted.spilled, runs = List<Run>()
  with Space = to.empty_space() {
    for group in sorted.runs.chunks(budget.fan_in()) {
      (run, merged) = cores.fold_stream(
        merge_of(from, group, budget),
        Merge.next_batch,
        :in_order,
        Run.new(),
        (take batch) => {
          record_sort.sort(batch.packed, edit batch.positions)
          records.gather(batch.packed, batch.positions)
        },
        (edit run, take batch) => run.append(to.write_to(0, batch)),
      )

      runs.push(run)
      from = merged.into_spilled()
    }
  }

  Sorted { spilled: to.finish(runs), runs, lines: sorted.lines, record_count: sorted.record_count }
}

fn merge_of(take spilled: Spilled, runs: [Run], budget: Budget) -> Merge {
  Merge.new(spilled, runs, budget.batch_bytes(runs.size, runs.sum(run => run.byte_count)))
}

type Progress { edges: Edges, out: Output, record_count: Int = 0 }

fn Progress.add(edit self, take batch: SweptBatch, origins: Origins, row_limit: Size) {
  @record_count += batch.record_count
  @edges.add(batch.first_member, origins, row_limit, rows => @out.add(rows))

  later = take batch.later_members else return
  @out.add(@edges.finish_member(origins))
  @out.add(later.rows)
  @edges = take later.edges
  @edges.add(later.rest, origins, row_limit, rows => @out.add(rows))
}

pub fn sweep_runs(
  take sorted: Sorted,
  origins: Origins,
  salary_precision: Precision?,
  budget: Budget,
  take out: Output,
) -> Output {
  (swept, _) = cores.fold_stream(
    merge_of(take sorted.spilled, sorted.runs, budget),
    Merge.next_batch,
    :in_order,
    Progress { edges: Edges.new(salary_precision), out },
    (take batch) => {
      record_sort.sort(batch.packed, edit batch.positions)
      SweptBatch.of(batch.packed, batch.positions, origins, salary_precision, budget.row_limit())
    },
    (edit progress, take batch) => progress.add(batch, origins, budget.row_limit()),
  )

  if swept.record_count != sorted.record_count { panic("every record that's spilled is swept") }

  var progress = swept
  progress.out.add(progress.edges.finish_member(origins))
  take progress.out
}
