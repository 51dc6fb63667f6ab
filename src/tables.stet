// Works out each transformer's loading table, and lays it out as text.
import printf
import unicode
import ./fleet { Transformer }
import ./kva { Nameplate }
import ./rating { Limits, LoadRange, Question, highest_loads, worst_start }
import ./simulator { Outage, Setup, Simulator }
import ./starts { StartHours }
import ./thermal { Load, Positive, StartIndex }
import ./window { Window }

// What all the tables of a run have in common.
pub data Study {
  profile_names: List<Text>,  // in the order of the Simulator's profiles
  windows: List<Window>,
  allowance: Positive,
  range: LoadRange,
  start_hours: StartHours = [1],
  is_start_chosen: Bool = false,  // The title only names a start that the planner chose.
}

// What a study finds for one transformer, with a row for each profile and a column for each window.
pub data Ratings {
  loads: List<List<Load?>>,
  worst_starts: List<List<StartIndex?>>?,  // With only one start, there's none to pick out.
}

fn Study.start_phrase(self) -> Text {
  if not @is_start_chosen { return "" }
  (first, last) = (@start_hours[0], @start_hours[@start_hours.size - 1])
  if @start_hours.size == 1 {
    ", starting at hour {first}"
  } else {
    ", starting at any hour from {first} to {last}"
  }
}

pub fn Study.title(self) -> Text {
  "Highest load in per mille of nameplate, searched from {@range.bottom} to {@range.top}, "
    + "losing at most {@allowance} h of life{@start_phrase()}\n"
}

fn heading(transformer: Transformer) -> Text {
  ending = transformer.nameplate.map(nameplate => ", nameplate {nameplate} kVA") else ""
  printf.replace_control_chars(
    "{transformer.id}: class {transformer.class}, hot-spot limit {transformer.hot_spot_limit} °C, "
      + "prior load {transformer.prior_load}{ending}"
  )
}

// What a cell has to answer: this transformer's design, limit and prior load, in this profile, with
// the study's allowance.
spec fn Study.question(self, setup: Setup, transformer: Transformer, profile: Size) -> Question {
  Question {
    designs: setup.designs,
    profiles: setup.profiles,
    start_count: @start_hours.size,
    outage: Outage { design: transformer.design, profile, prior_load: transformer.prior_load },
    limits: Limits { hot_spot: transformer.hot_spot_limit, allowance: @allowance },
  }
}

// There's an answer for each profile and window, searched in the study's range. A longer window
// never has a higher one.
spec fn Study.are_loads(
  self,
  setup: Setup,
  transformer: Transformer,
  loads: [List<Load?>],
) -> Bool {
  loads.size == @profile_names.size and every profile, row in loads {
    @question(setup, transformer, profile).is_row(@windows, @range, row)
  }
}

// Each load has the start that sets it.
spec fn Study.are_worst_starts(
  self,
  setup: Setup,
  transformer: Transformer,
  loads: [List<Load?>],
  worst: [List<StartIndex?>],
) -> Bool {
  worst.size == loads.size and every profile, row in worst {
    row.size == @windows.size and row.size == loads[profile].size and every column, named in row {
      @question(setup, transformer, profile)
        .is_worst_start(@windows[column], @range, loads[profile][column], named)
    }
  }
}

// The loads are right, and have their worst starts if, and only if, there are several starts.
pub spec fn Study.are_ratings(
  self,
  setup: Setup,
  transformer: Transformer,
  ratings: Ratings,
) -> Bool {
  @are_loads(setup, transformer, ratings.loads)
    and (ratings.worst_starts is not none) == (@start_hours.size > 1)
    and if ratings.worst_starts is some(worst) {
      @are_worst_starts(setup, transformer, ratings.loads, worst)
    }
}

fn Study.limits_for(self, transformer: Transformer) -> Limits {
  Limits { hot_spot: transformer.hot_spot_limit, allowance: @allowance }
}

fn outage_of(transformer: Transformer, profile: Size) -> Outage {
  Outage { design: transformer.design, profile, prior_load: transformer.prior_load }
}

pub fn Study.rate(self, transformer: Transformer, edit simulator: Simulator) -> Ratings {
  require simulator.setup.start_count == @start_hours.size

  claim @are_ratings(old simulator.setup, transformer, result)
  claim identical(simulator.setup, old simulator.setup)

  loads = @loads_for(transformer, edit simulator)
  worst_starts = if @start_hours.size > 1 {
    some(@worst_starts_for(transformer, loads, simulator))
  } else {
    none
  }

  Ratings { loads, worst_starts }
}

fn Study.loads_for(self, transformer: Transformer, edit simulator: Simulator) -> List<List<Load?>> {
  require simulator.setup.start_count == @start_hours.size

  claim @are_loads(old simulator.setup, transformer, result)
  claim identical(simulator.setup, old simulator.setup)

  limits = @limits_for(transformer)
  var loads = List<List<Load?>>()
  for profile in 0..@profile_names.size {
    invariant loads.size == profile

    outage = outage_of(transformer, profile)
    loads.push(highest_loads(edit simulator, outage, limits, @windows, @range))
  }

  loads
}

fn Study.worst_starts_for(
  self,
  transformer: Transformer,
  loads: [List<Load?>],
  simulator: Simulator,
) -> List<List<StartIndex?>> {
  require simulator.setup.start_count == @start_hours.size
  claim if @are_loads(simulator.setup, transformer, loads) {
    @are_worst_starts(simulator.setup, transformer, loads, result)
  }

  limits = @limits_for(transformer)
  List.filled_by(loads.size, profile => List.filled_by(@windows.size, column => {
    (outage, load) = (outage_of(transformer, profile), loads[profile][column])
    worst_start(simulator, outage, limits, @windows[column], @range, load)
  }))
}

fn Study.start_cell(self, named: StartIndex?) -> Text {
  if named is some(start_index) { "{@start_hours[start_index]}" } else { "-" }
}

fn load_cell(load: Load?) -> Text {
  if load is some(per_mille) { "{per_mille}" } else { "none" }
}

fn kva_cell(nameplate: Nameplate, load: Load?) -> Text {
  if load is some(per_mille) { "{kva.at_load(nameplate, per_mille)}" } else { "none" }
}

spec fn rows_per_profile(nameplate: Nameplate?, ratings: Ratings) -> Int {
  1 + (if nameplate is none { 0 } else { 1 }) + (if ratings.worst_starts is none { 0 } else { 1 })
}

// Each load is in the row that names its profile, and in the column that names its window. Under it
// are its kVA if there's a nameplate, and then its worst start if it has one.
spec fn Study.are_cells_of(
  self,
  nameplate: Nameplate?,
  ratings: Ratings,
  rows: [List<Text>],
) -> Bool {
  (loads, step) = (ratings.loads, rows_per_profile(nameplate, ratings))
  rows.size == step * loads.size + 1
    and loads.size == @profile_names.size
    and rows[0].size == @windows.size + 1
    and (every column, window in @windows { rows[0][column + 1] == "{window} h" })
    and (every profile, row in loads {
      shows_loads(rows[step * profile + 1], @profile_names[profile], row)
    })
    and (if nameplate is some(nameplate_kva) {
      every profile, row in loads { shows_kva(rows[step * profile + 2], nameplate_kva, row) }
    })
    and if ratings.worst_starts is some(worst) {
      worst.size == loads.size
        and every profile, row in worst { @shows_starts(rows[step * profile + step], row) }
    }
}

spec fn shows_loads(cells: [Text], name: Str, loads: [Load?]) -> Bool {
  cells.size == loads.size + 1 and cells[0] == name and every column, load in loads {
    if load is some(per_mille) {
      cells[column + 1] == "{per_mille}"
    } else {
      cells[column + 1] == "none"
    }
  }
}

spec fn shows_kva(cells: [Text], nameplate: Nameplate, loads: [Load?]) -> Bool {
  cells.size == loads.size + 1 and cells[0] == "  kVA" and every column, load in loads {
    if load is some(per_mille) {
      cells[column + 1] == "{kva.at_load(nameplate, per_mille)}"
    } else {
      cells[column + 1] == "none"
    }
  }
}

spec fn Study.shows_starts(self, cells: [Text], worst: [StartIndex?]) -> Bool {
  cells.size == worst.size + 1 and cells[0] == "  worst start" and every column, named in worst {
    if named is some(start_index) {
      start_index < @start_hours.size and cells[column + 1] == "{@start_hours[start_index]}"
    } else {
      cells[column + 1] == "-"
    }
  }
}

fn Study.cells(self, nameplate: Nameplate?, ratings: Ratings) -> List<List<Text>> {
  require ratings.loads.size == @profile_names.size
  require if ratings.worst_starts is some(worst) { worst.size == ratings.loads.size }
  claim @are_cells_of(nameplate, ratings, result)

  loads = ratings.loads
  var rows: List<List<Text>> = [["profile"] + @windows.map(window => "{window} h")]
  spec step = rows_per_profile(nameplate, ratings)
  for profile, name in @profile_names {
    invariant rows.size == step * profile + 1
    invariant every done in 0..profile {
      shows_loads(rows[step * done + 1], @profile_names[done], loads[done])
    }

    invariant if nameplate is some(nameplate_kva) {
      every done in 0..profile { shows_kva(rows[step * done + 2], nameplate_kva, loads[done]) }
    }

    invariant if ratings.worst_starts is some(worst) {
      every done in 0..profile { @shows_starts(rows[step * done + step], worst[done]) }
    }

    rows.push([name] + loads[profile].map(load_cell))
    if nameplate is some(nameplate_kva) {
      rows.push(["  kVA"] + loads[profile].map(load => kva_cell(nameplate_kva, load)))
    }

    if ratings.worst_starts is some(worst) {
      rows.push(["  worst start"] + worst[profile].map(named => @start_cell(named)))
    }
  }

  rows
}

// The table has a column for each window and a row for each profile. Under each of those is a row
// of kVA if the transformer has a nameplate, and a row of worst starts if there are several starts.
pub fn Study.table_for(self, transformer: Transformer, edit simulator: Simulator) -> Text {
  require simulator.setup.start_count == @start_hours.size

  claim any Study.rate returned ratings {
    @are_ratings(old simulator.setup, transformer, ratings)
      and any unicode.format_table(rows, _) returned lines {
        @are_cells_of(transformer.nameplate, ratings, rows)
          and result == "{heading(transformer)}\n{lines}"
      }
  }

  claim identical(simulator.setup, old simulator.setup)

  rows = @cells(transformer.nameplate, @rate(transformer, edit simulator))
  alignments = [unicode.Align.left] + @windows.map(_ => unicode.Align.right)
  "{heading(transformer)}\n{unicode.format_table(rows, alignments)}"
}
