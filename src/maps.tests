import ./sample { first_card, loaded, sample_files }

test "maps are drawn where something changes" {
  expect telling_readings(first_card(sample_files()), 1200) == [1010, 1040, 1052, 1200]
  more = "Char Para,Well,150,50,,\nChar Para,Pond,150,250,,\nChar Para,Tree,550,50,,\nChar Para,Mill,350,50,,"
  expect telling_readings(first_card(sample_files(more)), 1200) == [850, 1000, 1040, 1075]
}

// Returns the states of the Clinic, the Ghat, the Mosque, the Market, the School and the two lanes.
fn states_at(reading: Reading) -> Text {
  markers_of(first_card(sample_files()), reading)[1..].map(marker => marker.state.name).join(" ")
}

test "markers change at the readings that the tables give" {
  expect states_at(1009) == "unknown wet dry dry dry unknown dry"
  expect states_at(1010) == "unknown wet dry dry wet wet wet"
  expect states_at(1040) == "unknown wet wet dry wet wet wet"
}

test "a map has its water, its paths and its markers" {
  files = sample_files("Char Para,Far away,9000,9000,,")
  inputs = loaded(files)
  drawn = draw(first_card(files), inputs, Floodplain(inputs.terrain), [850]).into_text()
  expect drawn.contains("At <b>8.50 m</b>")
  expect drawn.contains("'land wet' d='M53.3 0.0H106.7V53.3H53.3zM53.3 53.3H106.7V106.7H53.3z'")
  expect drawn.contains("'land unknown' d='M266.7 0.0H320.0V53.3H266.7z'")
  expect drawn.contains("'way dry' d='M240.0 80.0L293.3 80.0'")
  expect drawn.contains("'way unknown' d='M240.0 80.0L240.0 26.7L293.3 26.7'")
  expect drawn.contains("'shelter unknown' transform='translate(293.3 26.7)'")

  // The place that's off the grid is number 2, and is only in the table.
  expect drawn.contains(">1</text>") and not drawn.contains(">2</text>")
}
