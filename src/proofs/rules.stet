part of rules

pub proof fn ruling_gives_content(ruling: Ruling, all: [Fact], day: Int, precision: Precision?) {
  require ruling.is_right(all, day)
  claim ruling.content(precision).is_right(all, day, precision)
    and (ruling is :missing) == not is_any_in_force(all, day)
  claim (ruling.content(none) is :blank) == not is_any_standing(all, day)
}

pub proof fn loser_changes_no_ruling(ruling: Ruling, all: [Fact], day: Int, loser: Fact) {
  require ruling.is_right(all, day), day < loser.start or is_overruled(loser, all)
  claim ruling.is_right(all + [loser], day)
}

pub proof fn later_fact_changes_no_content(
  content: Content,
  all: [Fact],
  day: Int,
  later: Fact,
  precision: Precision?,
) {
  require content.is_right(all, day, precision), day < later.start
  claim content.is_right(all + [later], day, precision)
}

pub proof fn later_fact_changes_no_standing(all: [Fact], day: Int, later: Fact) {
  require day < later.start
  claim is_any_standing(all + [later], day) == is_any_standing(all, day)
}
