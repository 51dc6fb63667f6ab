// Lays out the title and each transformer's table as text.
part proofs/cells

import printf
import unicode
import ./fleet { Transformer }
import ./kva { Nameplate }
import ./study { Ratings, Study }
import ./thermal { Load, StartIndex }

pub fn title(study: Study) -> Text {
  range = study.range
  "Highest load in per mille of nameplate, searched from {range.bottom} to {range.top}, "
    + "losing at most {study.allowance} h of life{start_phrase(study)}\n"
}

fn start_phrase(study: Study) -> Text {
  if not study.is_start_chosen { return "" }
  (first, last) = (study.start_hours[0], study.start_hours[study.start_hours.size - 1])
  if study.start_hours.size == 1 {
    ", starting at hour {first}"
  } else {
    ", starting at any hour from {first} to {last}"
  }
}

// The table has a column for each window and a row for each profile. Under each of those is a row
// of kVA if the transformer has a nameplate, and a row of worst starts if the ratings have them.
pub fn lay_out(study: Study, transformer: Transformer, ratings: Ratings) -> Text {
  claim any unicode.format_table(rows, _) returned lines {
    are_cells_of(study, transformer.nameplate, ratings, rows)
      and result == "{heading(transformer)}\n{lines}"
  }

  rows = cells(study, transformer.nameplate, ratings)
  alignments = [unicode.Align.left] + study.windows.map(_ => unicode.Align.right)
  "{heading(transformer)}\n{unicode.format_table(rows, alignments)}"
}

fn heading(transformer: Transformer) -> Text {
  ending = transformer.nameplate.map(nameplate => ", nameplate {nameplate} kVA") else ""
  printf.replace_control_chars(
    "{transformer.id}: class {transformer.class}, hot-spot limit {transformer.hot_spot_limit} °C, "
      + "prior load {transformer.prior_load}{ending}"
  )
}

fn cells(study: Study, nameplate: Nameplate?, ratings: Ratings) -> List<List<Text>> {
  require ratings.loads.size == study.profile_names.size
  require if ratings.worst_starts is some(worst) { worst.size == ratings.loads.size }
  claim are_cells_of(study, nameplate, ratings, result)

  loads = ratings.loads
  var rows: List<List<Text>> = [["profile"] + study.windows.map(window => "{window} h")]
  spec step = rows_per_profile(nameplate, ratings)
  for profile, name in study.profile_names {
    invariant rows.size == step * profile + 1
    invariant every done in 0..profile {
      shows_loads(rows[step * done + 1], study.profile_names[done], loads[done])
    }

    invariant if nameplate is some(nameplate_kva) {
      every done in 0..profile { shows_kva(rows[step * done + 2], nameplate_kva, loads[done]) }
    }

    invariant if ratings.worst_starts is some(worst) {
      every done in 0..profile { shows_starts(study, rows[step * done + step], worst[done]) }
    }

    rows.push([name] + loads[profile].map(load_cell))
    if nameplate is some(nameplate_kva) {
      rows.push(["  kVA"] + loads[profile].map(load => kva_cell(nameplate_kva, load)))
    }

    if ratings.worst_starts is some(worst) {
      rows.push(["  worst start"] + worst[profile].map(named => start_cell(study, named)))
    }
  }

  rows
}

fn start_cell(study: Study, named: StartIndex?) -> Text {
  if named is some(start_index) { "{study.start_hours[start_index]}" } else { "-" }
}

fn load_cell(load: Load?) -> Text {
  if load is some(per_mille) { "{per_mille}" } else { "none" }
}

fn kva_cell(nameplate: Nameplate, load: Load?) -> Text {
  if load is some(per_mille) { "{kva.at_load(nameplate, per_mille)}" } else { "none" }
}
