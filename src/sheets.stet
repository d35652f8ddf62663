// Reads a Survey from the growers' four CSV sheets.
import csv
import ./spelling
import ./survey { Latitude, Longitude, Plot, Positive, Survey, Variety }

pub table Sheet | file: Str {
  varieties     | "varieties.csv"
  plots         | "plots.csv"
  permissions   | "permissions.csv"
  zones         | "zones.csv"
}

// The text of each sheet.
pub data Sheets { varieties: Text, plots: Text, permissions: Text, zones: Text }

pub data SheetError { sheet: Sheet, message: Text }

data BadRow { message: Text }

type Name = Text
  where not spelling.key(it).is_empty(), "can't be blank",
    not it.chars.any(c => c.is_unsafe_to_print()), "can't hold a control character"

data VarietyRow is csv.Csv {
  variety: Name,
  stock: Size,
  reserve: Size,
  copies: Positive,
  min_altitude: Int,
  max_altitude: Int,
  latitude: Latitude,
  longitude: Longitude,
}

data PlotRow is csv.Csv {
  plot: Name,
  community: Name,
  altitude: Int,
  capacity: Size,
  latitude: Latitude,
  longitude: Longitude,
}

data PermissionRow is csv.Csv { variety: Name, community: Name }
data ZoneRow is csv.Csv { zone: Name, plot: Name }

pub fn Sheets.parse(self) -> Survey {
  var builder = Builder {}
  each_row<VarietyRow>(:varieties, @varieties, row => builder.add_variety(row))
  each_row<PlotRow>(:plots, @plots, row => builder.add_plot(row))
  each_row<PermissionRow>(:permissions, @permissions, row => builder.permit(row))
  each_row<ZoneRow>(:zones, @zones, row => builder.add_to_zone(row))
  builder.survey
}

fn each_row<Row: csv.Csv + Owned>(sheet: Sheet, text: Str, add: fn(Row) fails BadRow) {
  read_rows<Row>(text, add) catch failure {
    message = match failure {
      csv.ParseError(e) => "{e}"
      csv.RecordError(e) => "{e}"
      BadRow(e) => e.message
    }

    fail SheetError { sheet, message }
  }
}

fn read_rows<Row: csv.Csv + Owned>(text: Str, add: fn(Row) fails BadRow) {
  var reader = csv.named_reader(text, ',')
  reader.rename_columns(name => name.trim().lower_ascii())

  // An unknown column isn't skipped, since one such as "allowed" could reverse what a row means.
  columns = csv.column_names<Row>()
  if Set.of(reader.names.filter(name => name != "notes")) != Set.of(columns) {
    fail BadRow { message: "the columns must be {columns.join(", ")}, and optionally notes" }
  }

  while reader.next() {
    if reader.row.all(cell => cell.is_blank()) { continue }
    add(reader.decode<Row>(csv.RecordOptions { trim_cells: true })) catch BadRow(e) {
      fail BadRow { message: "{e.message}, on line {reader.line}" }
    }
  }
}

type Builder {
  survey: Survey = Survey { varieties: [], plots: [], zones: [] },
  varieties: Names = Names { kind: "variety" },
  plots: Names = Names { kind: "plot" },
  zones: Names = Names { kind: "zone" },
  communities: Map<Text, Text> = Map(),  // the first spelling of each, by its key
}

fn Builder.add_variety(edit self, row: VarietyRow) {
  if row.reserve > row.stock { fail BadRow { message: "reserve is more than stock" } }
  if row.min_altitude > row.max_altitude {
    fail BadRow { message: "min_altitude is above max_altitude" }
  }

  @varieties.add(row.variety)
  @survey.varieties.push(Variety {
    name: row.variety,
    stock: row.stock,
    reserve: row.reserve,
    copies: row.copies,
    min_altitude: row.min_altitude,
    max_altitude: row.max_altitude,
    location: (row.latitude, row.longitude),
    permitted: Set(),
  })
}

fn Builder.add_plot(edit self, row: PlotRow) {
  @plots.add(row.plot)
  community = @communities.get_or_insert(spelling.key(row.community), row.community)
  @survey.plots.push(Plot {
    name: row.plot,
    community,
    altitude: row.altitude,
    capacity: row.capacity,
    location: (row.latitude, row.longitude),
    zones: [],
  })
}

fn Builder.permit(edit self, row: PermissionRow) {
  variety = @varieties.id(row.variety)
  community = @communities.get(spelling.key(row.community))
    else fail BadRow { message: "no plot belongs to the community \"{row.community}\"" }
  @survey.varieties[variety].permitted.add(community)
}

fn Builder.add_to_zone(edit self, row: ZoneRow) {
  if not @zones.has(row.zone) {
    @zones.add(row.zone)
    @survey.zones.push(row.zone)
  }

  @survey.plots[@plots.id(row.plot)].zones.push_unique(@zones.id(row.zone))
}

// Numbers the names of one kind of thing, however each was typed.
type Names { kind: Text, ids: Map<Text, Size> = Map() }

fn Names.has(self, name: Str) -> Bool { @ids.has(spelling.key(name)) }

fn Names.add(edit self, name: Str) {
  if @has(name) {
    fail BadRow { message: "the {@kind} \"{name}\" is listed twice" }
  }

  @ids[spelling.key(name)] = @ids.size
}

fn Names.id(self, name: Str) -> Size {
  @ids.get(spelling.key(name)) else fail BadRow { message: "there's no {@kind} \"{name}\"" }
}
