// Reads the file of transformers, and groups them by design.
import csv
import ./thermal { Celsius, Constants, Load, Positive, nameplate }

type Name = Text where not it.is_blank(), "can't be blank"

data Row {
  id: Name,
  class: Name,
  top_oil_rise: Positive,
  hot_spot_rise: Positive,
  loss_ratio: Positive,
  oil_exponent: Positive,
  winding_exponent: Positive,
  oil_time_hours: Positive,
  winding_time_minutes: Positive,
  hot_spot_limit: Celsius,
  prior_load: Load = nameplate,
}

Row is csv.Csv

pub data Transformer {
  id: Text,
  class: Text,
  design: Size,  // a position in its Fleet's designs
  hot_spot_limit: Celsius,
  prior_load: Load,
}

// A design is a class with one set of constants. A class whose transformers differ in their
// constants has several, so that none is rated by another's.
data DesignKey { class: Text, constants: [u64; 7] }

pub type Fleet {
  pub readonly transformers: List<Transformer> = [],
  pub readonly designs: List<Constants> = [],
  design_by_key: Map<DesignKey, Size> = Map(),
}
  claim every key, design in @design_by_key {
    design < @designs.size and key.constants == bits_of(@designs[design])
  }

pub type FleetError = empty | repeated_id(line: Int)

pub FleetError is Shown {
  fn text(self) -> LogLine {
    match self {
      :empty => "there are no transformers"
      :repeated_id(line) => "id: is the same as an earlier transformer's, on line {line}"
    }
  }
}

fn Row.constants(self) -> Constants {
  Constants {
    top_oil_rise: @top_oil_rise,
    hot_spot_rise: @hot_spot_rise,
    loss_ratio: @loss_ratio,
    oil_exponent: @oil_exponent,
    winding_exponent: @winding_exponent,
    oil_time_hours: @oil_time_hours,
    winding_time_minutes: @winding_time_minutes,
  }
}

// A float can't be part of a key, but its bits can.
fn bits_of(constants: Constants) -> [u64; 7] {
  [
    constants.top_oil_rise.bits(),
    constants.hot_spot_rise.bits(),
    constants.loss_ratio.bits(),
    constants.oil_exponent.bits(),
    constants.winding_exponent.bits(),
    constants.oil_time_hours.bits(),
    constants.winding_time_minutes.bits(),
  ]
}

fn Fleet.find_or_add_design(edit self, class: Str, constants: Constants) -> Size {
  key = DesignKey { class, constants: bits_of(constants) }
  if @design_by_key.get(key) is some(known) { return known }

  design = @designs.size
  @designs.push(constants)
  @design_by_key[key] = design
  design
}

fn Fleet.add(edit self, row: Row) {
  // No transformer is rated by another's constants, and the earlier ones keep theirs.
  claim @transformers.last() is some(added)
    and added.design < @designs.size
    and identical(@designs[added.design], row.constants())
  claim every i, constants in old @designs {
    i < @designs.size and identical(@designs[i], constants)
  }

  design = @find_or_add_design(row.class, row.constants())
  @transformers.push(Transformer {
    id: row.id,
    class: row.class,
    design,
    hot_spot_limit: row.hot_spot_limit,
    prior_load: row.prior_load,
  })
}

pub fn parse(text: Str) -> Fleet {
  var reader = csv.named_reader(text, ',')
  reader.rename_columns(name => name.trim().lower_ascii())

  var fleet = Fleet {}, ids = Set<Text>()
  while reader.next() {
    if reader.row.all(cell => cell.is_blank()) { continue }  // A spreadsheet's blank row is `,,`.
    row = reader.decode<Row>(csv.RecordOptions { allow_missing: ["prior_load"], trim_cells: true })
    if ids.has(row.id) { fail FleetError.repeated_id(reader.line) }
    ids.add(row.id)
    fleet.add(row)
  }

  if fleet.transformers.is_empty() { fail FleetError.empty }
  fleet
}
