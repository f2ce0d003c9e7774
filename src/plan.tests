import ./sample { Plot, first_card }

// The village has a shelter at the end of each road. Each text is a height, and a road with an
// empty one isn't mapped.
data Roads { west: Text, east: Text, hall: Text = "13", school: Text = "13" }

// The forecast runs from `first` to 12 m in 200 minutes.
fn plan_for(roads: Roads, first: Str = "10", lead: Lead = 0) -> Plan {
  plot = Plot {
    ground: List.filled(3, "7 7 7 7 7 7 7 7 7"),
    landmarks: "Para,Hall,35,15,{roads.hall},yes\nPara,School,85,15,{roads.school},yes",
    paths: [("West road", roads.west, 35), ("East road", roads.east, 85)]
      .filter(((_, height, _)) => not height.is_empty())
      .map(((name, height, x)) => "{name},{height},\"LINESTRING (65 15, {x} 15)\"")
      .join("\n"),
  }

  forecast =
    forecast.parse("f.csv", "time,reading\n1900-01-01 00:00,{first}\n1900-01-01 03:20,12", 1400)
  make_plan(first_card(plot.files()), forecast, lead)
}

test "a shelter that goes under at the peak is passed over, though it's in reach for longest" {
  expect plan_for(Roads { west: "12.5", hall: "12", east: "11" })
    == Plan { status: :leave, shelter: "School", route: ["East road"], leave_by: 100 }
  expect plan_for(Roads { west: "12.5", hall: "12.01", east: "11" })
    == Plan { status: :open, shelter: "Hall", route: ["West road"] }
}

test "no shelter is named unless it's sure to stay dry" {
  hall = each("7.5", "12", "12.009", "unknown")
  expect plan_for(Roads { west: "13", east: "13", hall, school: "11" })
    == Plan { status: :no_shelter }
}

test "among equal cut-offs the survey's first is chosen, whichever shelter is higher" {
  expect plan_for(Roads { west: "11", east: "11", hall: each("12.5", "13", "15") }).shelter
    == "Hall"
}

test "an unknown cut-off and no path count equally, and as lower than any other" {
  (west, east) = (each("unknown", ""), each("unknown", ""))
  expect plan_for(Roads { west, east }) == Plan { status: :unknown, shelter: "Hall" }
  expect plan_for(Roads { west, east: "7.5" }, "5") == Plan { status: :cut_off, shelter: "School" }
}

test "a shelter that's cut off within the first minute gets no route" {
  cut_off = Plan { status: :cut_off, shelter: "Hall" }
  expect plan_for(Roads { west: each("9", "9.01"), east: "" }, "9") == cut_off
  expect plan_for(Roads { west: "9.02", east: "" }, "9").leave_by == 1
}

test "the lead comes off the time to leave, even if that's before the first row" {
  expect plan_for(Roads { west: "11", east: "" }, lead: 1440)
    == Plan { status: :leave, shelter: "Hall", route: ["West road"], leave_by: -1340 }
}
