// Sweeps batches of records apart, and then joins the members that span them.
import ./records { Record, are_in_order, fact_at, have_same_member }
import ./report { Origins, Report }
import ./sweep { Sweep, appending_keeps_it_sound, fresh_is_sound }

// A batch, swept as far as it can be without the others. Its first and last members may have
// records in those too, so they're left as sorted records. If the batch has only one member,
// `last_member` is empty.
pub data SweptBatch {
  first_member: List<u8>,
  between: Report,
  last_member: List<u8>,
  entry_count: Size,
}

pub fn SweptBatch.of(packed: [u8], order: [Int], origins: Origins) -> SweptBatch {
  (start, end) = inner_members(packed, order)
  var sweep = Sweep.new()
  var between = Report.for_entries(end - start, packed.size / order.size, origins)
  sweep.add_records(packed, order[start..end], origins, edit between)
  sweep.finish_member(packed, origins, edit between)
  SweptBatch {
    first_member: records.gather(packed, order[..start]),
    between,
    last_member: records.gather(packed, order[end..]),
    entry_count: order.size,
  }
}

// The range of the records that belong to neither the first member nor the last.
fn inner_members(packed: [u8], order: [Int]) -> (Int, Int) {
  claim 0 <= result.0 <= result.1 <= order.size
  claim if are_in_order(packed, order) {
    every i, position in order {
      member = fact_at(packed, position).member
      (i < result.0) == (member == fact_at(packed, order[0]).member)
        and (i < result.0
          or (i >= result.1) == (member == fact_at(packed, order[order.size - 1]).member))
    }
  }

  (first, last) = (order[0], order[order.size - 1])
  proof if are_in_order(packed, order) {
    records.whole_records_compare(packed, order, first)
    records.whole_records_compare(packed, order, last)
  }

  start = order.partition_point(position => have_same_member(packed, position, first))
  end = order.partition_point(position => not have_same_member(packed, position, last))
  proof if are_in_order(packed, order) {
    (lowest, highest) = (fact_at(packed, first).member, fact_at(packed, last).member)
    prove start == order.size or fact_at(packed, order[start]).member != lowest
    prove start > 0 and fact_at(packed, order[start - 1]).member == lowest
    prove end == 0 or fact_at(packed, order[end - 1]).member != highest
    prove end < order.size and fact_at(packed, order[end]).member == highest
  }

  (start, max(start, end))
}

// Sweeps the members at the edges of batches. `packed` has the records that its sweep needs, and is
// cut down to those whenever they're under half of it. So a member of any size takes little memory.
pub type Edges { sweep: Sweep, packed: List<u8> = [], record_count: Int = 0 }
  claim @sweep.is_sound(@packed)

pub fn Edges.new() -> Edges {
  sweep = Sweep.new()
  Edges { sweep }
}

// Takes the next of the sorted records, and returns the rows that they bring to an end.
pub fn Edges.add(edit self, sorted: [u8], origins: Origins) -> Report {
  var order = List<Int>(), at = @packed.size, rows = Report {}
  @packed.extend(sorted)
  proof appending_keeps_it_sound(@sweep, old @packed, @packed)
  while at < @packed.size {
    order.push(at)
    at = Record.at(@packed, at).end()
  }

  @sweep.add_records(@packed, order, origins, edit rows)
  @record_count += order.size
  if @record_count > 2 * @sweep.held_count() {
    @packed = @sweep.compact(@packed)
    @record_count = @sweep.held_count()
  }

  rows
}

// Adds the rest of the current member's rows.
pub fn Edges.finish_member(edit self, origins: Origins, edit rows: Report) {
  @sweep.finish_member(@packed, origins, edit rows)
}
