// Says what each cell of a table has to show, for the claims.
part of tables

spec fn rows_per_profile(nameplate: Nameplate?, ratings: Ratings) -> Int {
  1 + (if nameplate is none { 0 } else { 1 }) + (if ratings.worst_starts is none { 0 } else { 1 })
}

// Each load is in the row that names its profile, and in the column that names its window. Under it
// are its kVA if there's a nameplate, and then its worst start if it has one.
spec fn are_cells_of(
  study: Study,
  nameplate: Nameplate?,
  ratings: Ratings,
  rows: [List<Text>],
) -> Bool {
  (loads, step) = (ratings.loads, rows_per_profile(nameplate, ratings))
  rows.size == step * loads.size + 1
    and loads.size == study.profile_names.size
    and rows[0].size == study.windows.size + 1
    and (every column, window in study.windows { rows[0][column + 1] == "{window} h" })
    and (every profile, row in loads {
      shows_loads(rows[step * profile + 1], study.profile_names[profile], row)
    })
    and (if nameplate is some(nameplate_kva) {
      every profile, row in loads { shows_kva(rows[step * profile + 2], nameplate_kva, row) }
    })
    and if ratings.worst_starts is some(worst) {
      worst.size == loads.size
        and every profile, row in worst { shows_starts(study, rows[step * profile + step], row) }
    }
}

spec fn shows_loads(cells: [Text], name: Str, loads: [Load?]) -> Bool {
  cells.size == loads.size + 1 and cells[0] == name and every column, load in loads {
    if load is some(per_mille) {
      cells[column + 1] == "{per_mille}"
    } else {
      cells[column + 1] == "none"
    }
  }
}

spec fn shows_kva(cells: [Text], nameplate: Nameplate, loads: [Load?]) -> Bool {
  cells.size == loads.size + 1 and cells[0] == "  kVA" and every column, load in loads {
    if load is some(per_mille) {
      cells[column + 1] == "{kva.at_load(nameplate, per_mille)}"
    } else {
      cells[column + 1] == "none"
    }
  }
}

spec fn shows_starts(study: Study, cells: [Text], worst: [StartIndex?]) -> Bool {
  cells.size == worst.size + 1 and cells[0] == "  worst start" and every column, named in worst {
    if named is some(start_index) {
      start_index < study.start_hours.size
        and cells[column + 1] == "{study.start_hours[start_index]}"
    } else {
      cells[column + 1] == "-"
    }
  }
}
