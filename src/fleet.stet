// Reads the file of transformers, and groups them by design.
import csv
import ./kva { Nameplate }
import ./sheet
import ./thermal { Celsius, Constants, Load, OilHours, Positive }

type Name = Text where not it.is_blank(), "can't be blank"

data Row {
  id: Name,
  class: Name,
  top_oil_rise: Positive,
  hot_spot_rise: Positive,
  loss_ratio: Positive,
  oil_exponent: Positive,
  winding_exponent: Positive,
  oil_time_hours: OilHours,
  winding_time_minutes: Positive,
  hot_spot_limit: Celsius,
  prior_load: Load,
}

Row is csv.Csv

// This column is decoded apart from the others, so that it can hold anything unless it's asked for.
data NameplateCell { nameplate_kva: Nameplate }
NameplateCell is csv.Csv

pub data Transformer {
  id: Text,
  class: Text,
  design: Size,  // a position in its Fleet's designs
  hot_spot_limit: Celsius,
  prior_load: Load,
  nameplate: Nameplate? = none,  // It's read only for a run that shows kVA.
}

// A design is a class with one set of constants. A class whose transformers differ in their
// constants has several, so that none is rated by another's.
data DesignKey { class: Text, constants: [u64; 7] }

pub type Fleet {
  pub readonly transformers: List<Transformer> = [],
  pub readonly designs: List<Constants> = [],
  design_by_key: Map<DesignKey, Size> = Map(),
}
  claim every key, design in @design_by_key {
    design < @designs.size and key.constants == bits_of(@designs[design])
  }

  // Two classes never share a design, so they never share a trajectory.
  claim every one in @transformers {
    every other in @transformers {
      if one.design == other.design { one.class == other.class }
    }
  }

  // A transformer's design is the one that's filed under its class, and under no other.
  claim every transformer in @transformers {
    transformer.design < @designs.size and every key, design in @design_by_key {
      if design == transformer.design { key.class == transformer.class }
    }
  }

  claim every key, design in @design_by_key {
    every other_key, other in @design_by_key {
      if design == other { key == other_key }
    }
  }

pub type FleetError = empty | no_nameplates | repeated_id(line: Int)

pub FleetError is Shown {
  fn text(self) -> Text {
    match self {
      :empty => "there are no transformers"
      :no_nameplates => "nameplate_kva: there's no column with this name, and --kva needs one"
      :repeated_id(line) => "id: is the same as an earlier transformer's, on line {line}"
    }
  }
}

fn Row.constants(self) -> Constants {
  Constants {
    top_oil_rise: @top_oil_rise,
    hot_spot_rise: @hot_spot_rise,
    loss_ratio: @loss_ratio,
    oil_exponent: @oil_exponent,
    winding_exponent: @winding_exponent,
    oil_time_hours: @oil_time_hours,
    winding_time_minutes: @winding_time_minutes,
  }
}

// A float can't be part of a key, but its bits can.
fn bits_of(constants: Constants) -> [u64; 7] {
  [
    constants.top_oil_rise.bits(),
    constants.hot_spot_rise.bits(),
    constants.loss_ratio.bits(),
    constants.oil_exponent.bits(),
    constants.winding_exponent.bits(),
    constants.oil_time_hours.bits(),
    constants.winding_time_minutes.bits(),
  ]
}

fn Fleet.find_or_add_design(edit self, class: Str, constants: Constants) -> Size {
  key = DesignKey { class, constants: bits_of(constants) }
  if @design_by_key.get(key) is some(known) { return known }

  design = @designs.size
  @designs.push(constants)
  @design_by_key[key] = design
  design
}

// The transformer has every value that the row gives, each in its own field.
spec fn Row.describes(self, transformer: Transformer, designs: [Constants]) -> Bool {
  constants = designs.get(transformer.design) else return false
  transformer.id == @id
    and transformer.class == @class
    and transformer.hot_spot_limit == @hot_spot_limit
    and transformer.prior_load == @prior_load
    and constants.top_oil_rise == @top_oil_rise
    and constants.hot_spot_rise == @hot_spot_rise
    and constants.loss_ratio == @loss_ratio
    and constants.oil_exponent == @oil_exponent
    and constants.winding_exponent == @winding_exponent
    and constants.oil_time_hours == @oil_time_hours
    and constants.winding_time_minutes == @winding_time_minutes
}

fn Fleet.add(edit self, row: Row, nameplate: Nameplate?) {
  // No transformer is rated by another's values, and the earlier ones keep theirs.
  claim @transformers.last() is some(added)
    and row.describes(added, @designs)
    and identical(added.nameplate, nameplate)
    and identical(@designs[added.design], row.constants())
    and identical(@transformers, old @transformers + [added])
  claim every i, constants in old @designs {
    i < @designs.size and identical(@designs[i], constants)
  }

  design = @find_or_add_design(row.class, row.constants())
  @transformers.push(Transformer {
    id: row.id,
    class: row.class,
    design,
    hot_spot_limit: row.hot_spot_limit,
    prior_load: row.prior_load,
    nameplate,
  })
}

// There's a transformer for each row that has been read, in the file's order, and no other.
spec fn Fleet.has_the_decoded_rows(self) -> Bool {
  rows = csv.Reader.decode<Row>.calls
  @transformers.size == rows.size and every i, transformer in @transformers {
    rows[i].result is some(row) and row.describes(transformer, @designs)
  }
}

// Each transformer has the nameplate that was decoded in its turn.
spec fn Fleet.has_the_decoded_nameplates(self) -> Bool {
  cells = csv.Reader.decode<NameplateCell>.calls
  @transformers.size == cells.size and every i, transformer in @transformers {
    cells[i].result is some(cell) and identical(transformer.nameplate, some(cell.nameplate_kva))
  }
}

pub fn parse(text: Str, with_nameplates: Bool = false) -> Fleet {
  claim if succeeds { result.has_the_decoded_rows() }
  claim if succeeds and with_nameplates { result.has_the_decoded_nameplates() }
  claim if succeeds {
    every transformer in result.transformers {
      (transformer.nameplate is not none) == with_nameplates
    }
  }

  // A nameplate is decoded from the same row as the rest of its transformer.
  claim before csv.Reader.decode<NameplateCell>(at, _) {
    last csv.Reader.decode<Row>(at) returned _
  }

  cleared = sheet.refuse_joined_and_clear_blank_rows(text)
  var reader = csv.named_reader(cleared, ',')
  reader.rename_columns(name => name.trim().lower_ascii())

  // Decoding would refuse this too, but its message would call the other columns unknown.
  if with_nameplates and not reader.names.has("nameplate_kva") { fail FleetError.no_nameplates }

  options = csv.RecordOptions { trim_cells: true }
  var fleet = Fleet {}, ids = Set<Text>()
  while reader.next() {
    row = reader.decode<Row>(options)
    if ids.has(row.id) { fail FleetError.repeated_id(reader.line) }
    ids.add(row.id)
    cell = if with_nameplates { some(reader.decode<NameplateCell>(options)) } else { none }
    fleet.add(row, cell?.nameplate_kva)
  }

  if fleet.transformers.is_empty() { fail FleetError.empty }
  fleet
}

// A prior load this light may be real, or it may have been written in percent or per unit.
fn has_doubtful_prior_load(transformer: Transformer) -> Bool { 1 <= transformer.prior_load <= 199 }

pub fn Fleet.prior_load_warning(self) -> Text? {
  first = try @transformers.first_where(has_doubtful_prior_load)
  count = @transformers.count(has_doubtful_prior_load)
  "prior_load is in per mille, and is from 1 to 199 "
    + "for {count} of {@transformers.size} transformers, first {first.id}"
}
