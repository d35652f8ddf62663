const variety_columns = "variety,stock,reserve,copies,min_altitude,max_altitude,latitude,longitude"

fn sample() -> Sheets {
  Sheets {
    varieties: "{variety_columns}\nRuk'i,30,4,2,3900,4300,-13.4,-71.8\n",
    plots: "plot,community,altitude,capacity,latitude,longitude\nÑawin,Amaru,4000,50,-13.5,-71.9\n",
    permissions: "variety,community\nRuk'i,Amaru\n",
    zones: "zone,plot\nFrost,Ñawin\n",
  }
}

test "every cell reaches its field" {
  expect sample().parse() == Survey {
    varieties: [
      Variety {
        name: "Ruk'i",
        stock: 30,
        reserve: 4,
        copies: 2,
        min_altitude: 3900,
        max_altitude: 4300,
        location: (-13.4, -71.8),
        permitted: Set.of(["Amaru"]),
      },
    ],
    plots: [
      Plot {
        name: "Ñawin",
        community: "Amaru",
        altitude: 4000,
        capacity: 50,
        location: (-13.5, -71.9),
        zones: [0],
      },
    ],
    zones: ["Frost"],
  }
}

test "case, accents, spaces, notes and a spreadsheet's habits make no difference" {
  zones = "\u{feff}Plot, Zone,Notes\r\n N\u{303}AWIN ,Frost,bad in June\r\n,,\r\nñawin,FROST,\r\n"
  permissions = "variety,community\nruk'i,AMARU\n"
  expect Sheets { ..sample(), zones, permissions }.parse() == sample().parse()
}

test "a permission covers one variety in one community" {
  var sheets = sample()
  sheets.varieties += "Yana,1,0,1,0,0,0,0\n"
  sheets.plots += "Pampa,Sacaca,0,0,0,0\nQocha,SACACA,0,0,0,0\n"
  sheets.permissions = "variety,community\nYana,sacaca\n"
  survey = sheets.parse()
  expect survey.varieties.map(variety => variety.permitted.keys()) == [[], ["Sacaca"]]
  expect survey.plots.map(plot => plot.community) == ["Amaru", "Sacaca", "Sacaca"]
}

test "a sheet with other columns is refused" {
  permissions = each("", "variety\n", "variety,community,allowed\nRuk'i,Amaru,no\n")
  expect Sheets { ..sample(), permissions }.parse() fails SheetError {
    sheet: :permissions,
    message: "the columns must be variety, community, and optionally notes",
  }
}

// Returns why the sample is refused once this row is added to it.
fn refusal(sheet: Sheet, row: Str) -> Text {
  var sheets = sample()
  match sheet {
    :varieties => sheets.varieties += row
    :plots => sheets.plots += row
    :permissions => sheets.permissions += row
    :zones => sheets.zones += row
  }

  _ = sheets.parse() catch e {
    expect e.sheet == sheet
    return e.message
  }

  "accepted"
}

test "a mistake is reported with its line" {
  expect refusal(:varieties, "RUK'I,1,0,1,0,0,0,0")
    == `the variety "RUK'I" is listed twice, on line 3`
  expect refusal(:varieties, "Yana,1,2,1,0,0,0,0") == "reserve is more than stock, on line 3"
  expect refusal(:varieties, "Yana,1,0,1,1,0,0,0")
    == "min_altitude is above max_altitude, on line 3"
  expect refusal(:plots, "ñawin,Sacaca,0,0,0,0") == `the plot "ñawin" is listed twice, on line 3`
  expect refusal(:permissions, "Yana,Amaru") == `there's no variety "Yana", on line 3`
  expect refusal(:permissions, "Ruk'i,Lima") == `no plot belongs to the community "Lima", on line 3`
  expect refusal(:zones, "Frost,Pampa") == `there's no plot "Pampa", on line 3`
  expect refusal(:zones, "Frost")
    == "a row has a different number of cells than the header, on line 3"
}

test "a cell out of range is reported with its column" {
  (sheet, row, column) = each(
    (Sheet.varieties, "Yana,-1,0,1,0,0,0,0", "stock"),
    (Sheet.varieties, "Yana,1,0,0,0,0,0,0", "copies"),
    (Sheet.varieties, "Yana,1,0,1,0,0,NaN,0", "latitude"),
    (Sheet.plots, "Pampa,Amaru,0,99999999999999999999,0,0", "capacity"),
    (Sheet.plots, "Pampa,Amaru,0,0,0,181", "longitude"),
    (Sheet.plots, "Pampa, ,0,0,0,0", "community"),
    (Sheet.zones, "\"Two\nlines\",Ñawin", "zone"),
  )
  message = refusal(sheet, row)
  expect message.starts_with("{column}: ") and message.ends_with(", on line 3")
}
