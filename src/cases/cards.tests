// What the cards and thresholds.asc say of the sample survey.
import server/scenarios { CommandResult, run_command, write_file }
import /src/main { generate, output, with_survey }
import /src/sample { sample_files }
import /src/tables_check { table_rows }

test "each cell's threshold is written" with scenarios {
  with_survey(sample_files(), () => {
    expect generate().exit_code == 0
    expect output("thresholds.asc") == """
      ncols 6
      nrows 3
      xllcorner 0
      yllcorner 0
      cellsize 100
      NODATA_value -9999
      8.00 8.50 8.70 10.00 10.25 -9999
      8.00 8.00 8.70 10.00 10.10 9999
      8.00 9.00 8.70 10.00 10.40 10.75

      """
  })
}

test "the card lists shelters, places and paths" with scenarios {
  with_survey(sample_files(), () => {
    expect generate() == CommandResult {
      stderr: "river-cards: warning: Char Para: the height of \"Clinic\" is unknown, or it's off the grid\n",
    }

    card = output("card-char-para.html")
    expect card.contains("<b>Bahadurabad</b>")
    expect card.contains("whatever is listed\nat or below it goes under.")
    expect card.split_text("<th>Name</th><th>").list()[1..].map(rest => rest.cut('<').0)
      == ["Cut off at", "Goes under at", "Goes under at"]
    expect table_rows(card) == [
      "5|School|10.10 m|Go by School lane. Water cuts School lane first.",
      "1|Clinic|Unknown|Go by Clinic lane. The height of Clinic lane is unknown, so it may be cut at any reading.",
      "1|Clinic|Height unknown|May be under at any reading.",
      "2|Ghat|8.00 m or lower|",
      "3|Mosque|10.40 m|",
      "4|Market|10.52 m|",
      "5|School|Dry up to 12.00 m|",
      "A|Clinic lane|Height unknown|May be under at any reading. Part goes under by 10.10 m.",
      "B|School lane|10.10 m|",
    ]
    expect output("index.html").contains("./card-char-para.html")
  })
}

// At worst the embankment holds nothing back, and at best it holds everything back.
test "a threshold that a gap in the survey makes doubtful is given at its earliest" with scenarios {
  with_survey(sample_files(), () => {
    write_file("in/embankments.csv", "name,crest,wkt\nBund,,\"LINESTRING (250 0, 250 300)\"\n")
    expect run_command("in out --gauge G --map 10.09 --map 10.10").exit_code == 0
    expect output("thresholds.asc").contains("8.00 8.00 -9999 8.50 10.10 9999")

    card = output("card-char-para.html")
    expect table_rows(card)
      .has("3|Mosque|10.40 m|If water comes through where heights are unknown.")
    [_, before, after] = card.split_text("<figure>").list() else panic("there are two maps")
    expect before.contains("'land maybe_wet' d='M160.0 0.0H213.3V53.3H160.0z")
    expect before.contains("'way dry' d='M240.0 80.0L293.3 80.0'")
    expect after.contains("'way maybe_wet' d='M240.0 80.0L293.3 80.0'")
  })
}

test "a shelter without a path, and a village without a shelter, are pointed out" with scenarios {
  with_survey(sample_files(), () => {
    write_file("in/villages.csv", "name,x,y\nChar Para,450,150\n<b>চর</b>,150,50\n")
    write_file("in/paths.csv", "name,height,wkt\n")
    warnings = generate().stderr
    expect warnings.contains(`Char Para: no path joins the village's cell to the cell of "School"`)
    expect warnings.contains("<b>চর</b>: no shelter is listed")
    expect table_rows(output("card-char-para.html"))
      .has("5|School|No mapped path|May be cut off at any reading.")
    expect output("card-b-চর-b.html").contains("<h1>&lt;b&gt;চর&lt;/b&gt;</h1>")
  })
}
