// Connects what choosing and timing give with the words of the claims on `make`.
part of plan

proof fn plan_gives_back(made: Plan, listed: [Assessment], used: [Assessment]) {
  require used.size == listed.size, made.goes_by(used)
  require every row, assessment in used {
    identical(assessment, listed[row])
      or has_slot(made.slots, row)
      or any missed in made.left_out { missed.row == row }
  }

  claim identical(made.assessments(listed), used)
}
