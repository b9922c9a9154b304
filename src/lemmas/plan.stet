// Connects what choosing and timing give with the words of the claims on `make`.
part of plan

proof fn omitted_rows_have_omitted_names(rows: [Size], names: [Text], objects: [SkyObject]) {
  require request.are_rows_of(rows, names, objects)

  claim every row in rows { row < objects.size and names.has(objects[row].name) }
}

proof fn placing_the_slots_places_the_chosen(slots: [Slot], chosen: [Size]) {
  require every row in chosen { has_slot(slots, row) }

  claim every starts: Arrangement {
    if every slot in slots { places(starts, slot.row) } { places_all(starts, chosen) }
  }
}

proof fn plan_gives_back(made: Plan, listed: [Assessment], used: [Assessment]) {
  require used.size == listed.size, goes_by(made, used)
  require every row, assessment in used {
    identical(assessment, listed[row])
      or has_slot(made.slots, row)
      or any missed in made.left_out { missed.row == row }
  }

  claim identical(made.assessments(listed), used)
}
