// Works out each transformer's loading table, and lays it out as text.
import printf
import unicode
import ./fleet { Transformer }
import ./rating { Limits, LoadRange, Window, highest_loads }
import ./simulator { Outage, Simulator }
import ./thermal { Load, Positive }

// What all the tables of a run have in common.
pub data Study {
  profile_names: List<Text>,  // in the order of the Simulator's profiles
  windows: List<Window>,
  allowance: Positive,
  range: LoadRange,
}

pub fn Study.title(self) -> Text {
  "Highest load in per mille of nameplate, searched from {@range.bottom} to {@range.top}, "
    + "losing at most {@allowance} h of life\n"
}

fn heading(transformer: Transformer) -> Text {
  printf.replace_control_chars(
    "{transformer.id}: class {transformer.class}, hot-spot limit {transformer.hot_spot_limit} °C, "
      + "prior load {transformer.prior_load}"
  )
}

fn load_cell(load: Load?) -> Text {
  if load is some(per_mille) { "{per_mille}" } else { "none" }
}

// The table has a row for each profile and a column for each window.
pub fn Study.table_for(self, transformer: Transformer, edit simulator: Simulator) -> Text {
  limits = Limits { hot_spot: transformer.hot_spot_limit, allowance: @allowance }
  var rows: List<List<Text>> = [["profile"] + @windows.map(window => "{window} h")]
  for profile, name in @profile_names {
    outage = Outage { design: transformer.design, profile, prior_load: transformer.prior_load }
    loads = highest_loads(edit simulator, outage, limits, @windows, @range)
    rows.push([name] + loads.map(load_cell))
  }

  alignments = [unicode.Align.left] + @windows.map(_ => unicode.Align.right)
  "{heading(transformer)}\n{unicode.format_table(rows, alignments)}"
}
