import random { Rng }

const variety_columns = "variety,stock,reserve,copies,min_altitude,max_altitude,latitude,longitude"

fn sample() -> Sheets {
  Sheets {
    varieties: "{variety_columns}\nRuk'i,30,4,2,3900,4300,-13.4,-71.8\n",
    plots: "plot,community,altitude,capacity,latitude,longitude\nÑawin,Amaru,4000,50,-13.5,-71.9\n",
    permissions: "variety,community\nRuk'i,Amaru\n",
    zones: "zone,plot\nFrost,Ñawin\n",
  }
}

test "every cell reaches its field" {
  expect sample().parse() == Survey {
    varieties: [
      Variety {
        name: "Ruk'i",
        stock: 30,
        reserve: 4,
        copies: 2,
        min_altitude: 3900,
        max_altitude: 4300,
        location: (-13.4, -71.8),
        permitted: Set.of(["Amaru"]),
      },
    ],
    plots: [
      Plot {
        name: "Ñawin",
        community: "Amaru",
        altitude: 4000,
        capacity: 50,
        location: (-13.5, -71.9),
        zones: [0],
      },
    ],
    zones: ["Frost"],
  }
}

test "case, accents, spaces, notes and a spreadsheet's habits make no difference" {
  zones = "\u{feff}Plot, Zone,Notes\r\n N\u{303}AWIN ,Frost,bad in June\r\n,,\r\nñawin,FROST,\r\n"
  permissions = "variety,community\nruk'i,AMARU\n"
  expect Sheets { ..sample(), zones, permissions }.parse() == sample().parse()
}

test "a permission covers one variety in one community" {
  var sheets = sample()
  sheets.varieties += "Yana,1,0,1,0,0,0,0\n"
  sheets.plots += "Pampa,Sacaca,0,0,0,0\nQocha,SACACA,0,0,0,0\n"
  sheets.permissions = "variety,community\nYana,sacaca\n"
  survey = sheets.parse()
  expect survey.varieties.map(variety => variety.permitted.keys()) == [[], ["Sacaca"]]
  expect survey.plots.map(plot => plot.community) == ["Amaru", "Sacaca", "Sacaca"]
}

test "a sheet with other columns is refused" {
  permissions = each("", "variety\n", "variety,community,allowed\nRuk'i,Amaru,no\n")
  expect Sheets { ..sample(), permissions }.parse() fails SheetError {
    sheet: :permissions,
    message: "the columns must be variety, community, and optionally notes",
  }
}

// Returns why the sample is refused once this row is added to it.
fn refusal(sheet: Sheet, row: Str) -> Text {
  var sheets = sample()
  match sheet {
    :varieties => sheets.varieties += row
    :plots => sheets.plots += row
    :permissions => sheets.permissions += row
    :zones => sheets.zones += row
  }

  _ = sheets.parse() catch e {
    expect e.sheet == sheet
    return e.message
  }

  "accepted"
}

test "a mistake is reported with its line" {
  expect refusal(:varieties, "RUK'I,1,0,1,0,0,0,0")
    == `the variety "RUK'I" is listed twice, on line 3`
  expect refusal(:varieties, "Yana,1,2,1,0,0,0,0") == "reserve is more than stock, on line 3"
  expect refusal(:varieties, "Yana,1,0,1,1,0,0,0")
    == "min_altitude is above max_altitude, on line 3"
  expect refusal(:plots, "ñawin,Sacaca,0,0,0,0") == `the plot "ñawin" is listed twice, on line 3`
  expect refusal(:permissions, "Yana,Amaru") == `there's no variety "Yana", on line 3`
  expect refusal(:permissions, "Ruk'i,Lima") == `no plot belongs to the community "Lima", on line 3`
  expect refusal(:zones, "Frost,Pampa") == `there's no plot "Pampa", on line 3`
  expect refusal(:zones, "Frost")
    == "a row has a different number of cells than the header, on line 3"
}

test "a cell out of range is reported with its column" {
  (sheet, row, column) = each(
    (Sheet.varieties, "Yana,-1,0,1,0,0,0,0", "stock"),
    (Sheet.varieties, "Yana,1,0,0,0,0,0,0", "copies"),
    (Sheet.varieties, "Yana,1,0,1,0,0,NaN,0", "latitude"),
    (Sheet.plots, "Pampa,Amaru,0,99999999999999999999,0,0", "capacity"),
    (Sheet.plots, "Pampa,Amaru,0,0,0,181", "longitude"),
    (Sheet.plots, "Pampa, ,0,0,0,0", "community"),
    (Sheet.zones, "\u{200b},Ñawin", "zone"),
    (Sheet.zones, "\"Two\nlines\",Ñawin", "zone"),
  )
  message = refusal(sheet, row)
  expect message.starts_with("{column}: ") and message.ends_with(", on line 3")
}

test "two columns can't have one name, however it's typed" {
  permissions = "variety,community,{each("community", " Community")}\nRuk'i,Amaru,Sacaca\n"
  expect Sheets { ..sample(), permissions }.parse() fails SheetError {
    sheet: :permissions,
    message: "two columns have the same name, on line 1",
  }
}

// These are all different names, though they look alike. Each row has the ways to type one of them.
// Varieties, plots, communities and zones all use them, so a name can't be looked up in the wrong
// list unnoticed.
const spellings: List<List<Text>> = [
  ["Ñawin", "ÑAWIN", "n\u{303}awin", "\u{a0}Ñawin"],
  ["Nawin", "NAWIN", "nawin\u{a0}"],
  ["Ñawin Pampa", "N\u{303}AWIN PAMPA", "ñawin pampa"],
  ["ÑawinPampa", "ñawinpampa"],
  ["Río, \"alto\"", "RI\u{301}O, \"ALTO\"", "río, \"Alto\""],
  ["T'anta - Pata", "t'anta - pata"],
  ["Tanta - Pata", "TANTA - PATA"],
  ["Pampa N° 1", "pampa n° 1"],
  ["Pampa No 1", "PAMPA NO 1"],
]

// What a keyboard, a paste or a spreadsheet's autocorrect may put in place of a character.
table stand_ins(c: Char) -> List<Text> {
  ' '  => [" ", "  ", "\u{a0}", " \u{a0}", "\u{2009}"]
  '\'' => ["'", "’", "‘", "ʼ", "´", "`", "\u{a78c}", "\u{2b9}", "\u{2bb}", "\u{2bd}", "\u{2c8}", "\u{2032}"]
  '°'  => ["°", "º"]
  '"'  => ["\"", "“", "”"]
  '-'  => ["-", "\u{2010}", "\u{2011}", "–", "—"]
  else => []
}

const invisibles: List<Text> = ["\u{ad}", "\u{200b}", "\u{2060}", "\u{feff}"]

// Writes sheets as untidily as is allowed. A name is given by its row in `spellings`.
type Typist { rng: Rng }

fn Typist.spell(edit self, name: Size) -> Text {
  var typed = ""
  for c in spellings[name][@rng.below(spellings[name].size)].chars {
    typed.add(@rng.choice(stand_ins(c)) else "{c}")
    if @rng.below(20) == 0 { typed.add(invisibles[@rng.below(invisibles.size)]) }
  }

  typed
}

fn Typist.shuffled<T: Copy + Owned>(edit self, items: [T]) -> List<T> {
  var result = copy items
  @rng.shuffle(edit result)
  result
}

// Returns some pairs of names, which may repeat.
fn Typist.pairs(edit self, firsts: [Size], seconds: [Size]) -> List<(Size, Size)> {
  List.filled_by(
    @rng.below(12),
    _ => (firsts[@rng.below(firsts.size)], seconds[@rng.below(seconds.size)]),
  )
}

// The columns go in any order, with a column of notes among them, and blank rows between the rest.
fn Typist.sheet(edit self, columns: Str, rows: [List<Text>]) -> Text {
  heading = if @rng.below(2) == 0 { "{columns},notes" } else { "{columns},notes".upper_ascii() }
  var lines: List<List<Text>> = [heading.split(',').map(column => "{column}")]
  for row in rows {
    lines.push(row + [@spell(@rng.below(spellings.size))])
    if @rng.below(4) == 0 { lines.push(List.filled(lines[0].size, "")) }
  }

  order = @shuffled(List.filled_by(lines[0].size, column => column))
  var text = ""
  for line in lines {
    cells = order.map(column => "\"{@spaces()}{line[column].replace("\"", "\"\"")}{@spaces()}\"")
    text.add(cells.join(",") + if @rng.below(2) == 0 { "\n" } else { "\r\n" })
  }

  text
}

fn Typist.spaces(edit self) -> Text { " ".repeat(@rng.below(3)) }

// No two of these numbers are the same, so a cell that reached the wrong field or row would show.
fn numbered_variety(name: Str, n: Size) -> Variety {
  Variety {
    name,
    stock: 30 + n,
    reserve: 20 + n,
    copies: 10 + n,
    min_altitude: 3000 + n,
    max_altitude: 4000 + n,
    location: (-13.5 - F64(n), -71.5 - F64(n)),
    permitted: Set(),
  }
}

fn numbered_plot(name: Str, community: Str, n: Size) -> Plot {
  Plot {
    name,
    community,
    altitude: 3500 + n,
    capacity: 40 + n,
    location: (-3.5 - F64(n), -61.5 - F64(n)),
    zones: [],
  }
}

test "the survey is what was meant, in any spelling and order of rows and columns" (seed: u64) {
  var typist = Typist { rng: random.new(seed) }
  var meant = Survey { varieties: [], plots: [], zones: [] }
  names = List.filled_by(spellings.size, name => Size(name))

  variety_names = typist.shuffled(names)
  meant.varieties = variety_names.map(name => numbered_variety(typist.spell(name), name))
  variety_rows: List<List<Text>> = meant.varieties.map(v => [
    v.name,
    "{v.stock}",
    "{v.reserve}",
    "{v.copies}",
    "{v.min_altitude}",
    "{v.max_altitude}",
    "{v.location.0}",
    "{v.location.1}",
  ])

  // A community or a zone keeps the spelling that comes first.
  plot_names = typist.shuffled(names)
  var plot_rows = List<List<Text>>(), communities = Map<Size, Text>()
  for name in plot_names {
    community = typist.rng.below(names.size)
    typed = typist.spell(community)
    p = numbered_plot(typist.spell(name), communities.get_or_insert(community, typed), name)
    plot_rows.push([
      p.name,
      typed,
      "{p.altitude}",
      "{p.capacity}",
      "{p.location.0}",
      "{p.location.1}",
    ])
    meant.plots.push(p)
  }

  var permission_rows = List<List<Text>>()
  for (variety, community) in typist.pairs(names, communities.keys()) {
    permission_rows.push([typist.spell(variety_names[variety]), typist.spell(community)])
    meant.varieties[variety].permitted.add(communities[community])
  }

  var zone_rows = List<List<Text>>(), zone_ids = Map<Size, Size>()
  for (zone, plot) in typist.pairs(names, names) {
    typed = typist.spell(zone)
    zone_rows.push([typed, typist.spell(plot_names[plot])])
    if not zone_ids.has(zone) {
      zone_ids[zone] = meant.zones.size
      meant.zones.push(typed)
    }

    meant.plots[plot].zones.push_unique(zone_ids[zone])
  }

  sheets = Sheets {
    varieties: typist.sheet(variety_columns, variety_rows),
    plots: typist.sheet("plot,community,altitude,capacity,latitude,longitude", plot_rows),
    permissions: typist.sheet("variety,community", permission_rows),
    zones: typist.sheet("zone,plot", zone_rows),
  }

  expect sheets.parse() == meant
}

test "a name that only looks like a known one is refused" {
  expect refusal(:permissions, "Ruki,Amaru") == `there's no variety "Ruki", on line 3`
  expect refusal(:permissions, "Ruk'i,Amarú")
    == `no plot belongs to the community "Amarú", on line 3`
  expect refusal(:zones, "Frost,Nawin") == `there's no plot "Nawin", on line 3`
}
