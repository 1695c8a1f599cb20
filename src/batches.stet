// Sweeps batches of records apart, and then joins the members that span them.
//
// Rows can be many times the size of their records, so nothing here makes much more than
// `row_limit` bytes of them before they're written.
import ./records { Record }
import ./report { Origins, Report }
import ./rounding { Precision }
import ./sweep { Sweep, appending_keeps_it_sound, count_member, fresh_is_sound }

// How many records are swept between two looks at the size of the rows.
const step_records = 256

// A batch, swept as far as it can be without the others. Its first member may have records in
// earlier ones, so it's left as sorted records.
pub data SweptBatch { first_member: List<u8>, later_members: Swept?, record_count: Size }

// A sweep that has made `rows`, and has yet to take the sorted records in `rest`.
pub data Swept { rows: Report, edges: Edges, rest: List<u8> }

pub fn SweptBatch.of(
  packed: [u8],
  order: [Int],
  origins: Origins,
  salary_precision: Precision?,
  row_limit: Size,
) -> SweptBatch {
  start = count_member(packed, order)
  SweptBatch {
    first_member: records.gather(packed, order[..start]),
    later_members: Swept.of(packed, order[start..], origins, salary_precision, row_limit),
    record_count: order.size,
  }
}

fn Swept.of(
  packed: [u8],
  order: [Int],
  origins: Origins,
  salary_precision: Precision?,
  row_limit: Size,
) -> Swept? {
  if order.is_empty() { return none }

  var sweep = Sweep.new(salary_precision)
  var rows = Report.for_records(order.size, packed.size, origins, row_limit)
  count = fill_rows(edit sweep, packed, order, origins, row_limit, edit rows)
  kept = sweep.compact(packed)
  record_count = sweep.held_count()
  Swept {
    rows,
    edges: Edges { sweep, packed: kept, record_count },
    rest: records.gather(packed, order[count..]),
  }
}

// Sweeps records until the rows are over their limit, and returns how many it took.
fn fill_rows(
  edit sweep: Sweep,
  packed: [u8],
  order: [Int],
  origins: Origins,
  row_limit: Size,
  edit rows: Report,
) -> Int {
  proved require sweep.is_sound(packed)
  claim sweep.is_sound(packed) and 0 <= result <= order.size

  var count = 0
  while count < order.size and rows.byte_count() <= row_limit {
    step = order[count..].first_items(step_records)
    sweep.add_records(packed, step, origins, edit rows)
    count += step.size
  }

  count
}

// Sweeps what the batches leave. `packed` has the records that its sweep needs, and is cut down to
// those whenever they're under half of it. So a member of any size takes little memory.
pub type Edges { sweep: Sweep, packed: List<u8> = [], record_count: Int = 0 }
  claim @sweep.is_sound(@packed)

pub fn Edges.new(salary_precision: Precision?) -> Edges {
  sweep = Sweep.new(salary_precision)
  Edges { sweep }
}

// Takes the next of the sorted records, and writes the rows that they bring to an end.
pub fn Edges.add<E>(
  edit self,
  sorted: [u8],
  origins: Origins,
  row_limit: Size,
  write: fn(Report) fails E,
) {
  var order = List<Int>(), at = @packed.size
  @packed.extend(sorted)
  proof appending_keeps_it_sound(@sweep, old @packed, @packed)
  while at < @packed.size {
    order.push(at)
    at = Record.at(@packed, at).end()
  }

  var count = 0
  while count < order.size {
    var rows = Report {}
    count += fill_rows(edit @sweep, @packed, order[count..], origins, row_limit, edit rows)
    write(rows)
  }

  @record_count += order.size
  if @record_count > 2 * @sweep.held_count() {
    @packed = @sweep.compact(@packed)
    @record_count = @sweep.held_count()
  }
}

// Returns the rest of the current member's rows.
pub fn Edges.finish_member(edit self, origins: Origins) -> Report {
  var rows = Report {}
  @sweep.finish_member(@packed, origins, edit rows)
  rows
}
