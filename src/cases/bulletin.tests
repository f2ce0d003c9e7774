// Which shelter and time the bulletin gives, and the order of its rows.
import server/scenarios
import /src/main { bulletin_of }
import /src/sample { Plot, lowland }

test "the bulletin lists who has to leave first" with scenarios {
  villages = "Danga,55,5\nPara,55,15\nChar,55,25"
  landmarks = """
    Danga,College,95,5,15,yes
    Danga,Bazar,55,5,12,
    Para,School,95,15,13.5,yes
    Para,House,55,15,10.5,
    Para,Well,45,15,,
    Char,Madrasa,95,25,13,yes
    Char,Store,55,25,10.2,
    """
  paths = """
    High road,14.5,"LINESTRING (55 5, 95 5)"
    Lane,11,"LINESTRING (55 15, 75 15)"
    Road,12,"LINESTRING (75 15, 95 15)"
    Track,10.6,"LINESTRING (55 25, 95 25)"
    """
  readings = "2027-07-14 06:00,8.80\n2027-07-15 06:00,10.20\n2027-07-16 06:00,11.50"
  expected = """
    Char,leave,2027-07-15 13:23,Madrasa,Track,Store,2027-07-15 06:00,1,0,1
    Para,leave,2027-07-15 20:46,School,"Lane, then Road",Well,2027-07-14 09:25,2,0,1
    Danga,open,,College,High road,,,0,0,2
    """
  expect bulletin_of(lowland(villages, landmarks, paths), readings) == expected
}

test "the bulletin names no shelter that goes under at the peak" with scenarios {
  villages = "Para,55,5\nDanga,55,15\nChar,55,25\nBil,55,35"
  landmarks = """
    Para,Hall,35,5,12,yes
    Para,School,95,5,13.5,yes
    Danga,Office,35,15,12.01,yes
    Danga,College,95,15,13.5,yes
    Char,Madrasa,75,25,13,yes
    Char,Tower,95,25,15,yes
    Bil,Club,95,35,11.5,yes
    """
  paths = """
    Hall road,12.5,"LINESTRING (55 5, 35 5)"
    Lane,11,"LINESTRING (55 5, 95 5)"
    High road,12.5,"LINESTRING (55 15, 35 15)"
    Track,11,"LINESTRING (55 15, 95 15)"
    Dyke,11,"LINESTRING (55 25, 95 25)"
    Bil road,13,"LINESTRING (55 35, 95 35)"
    """
  readings = "2027-07-14 06:00,10.00\n2027-07-15 06:00,12.00\n2027-07-16 06:00,10.50"
  expected = """
    Bil,no shelter,,,,Club,2027-07-15 00:00,1,0,0
    Para,leave,2027-07-14 18:00,School,Lane,Hall,2027-07-15 06:00,1,0,1
    Char,leave,2027-07-14 18:00,Madrasa,Dyke,,,0,0,2
    Danga,open,,Office,High road,,,0,0,2
    """
  expect bulletin_of(lowland(villages, landmarks, paths), readings) == expected
}

test "the lead comes off a deadline, and nothing comes back when the river falls" with scenarios {
  villages = "Danga,55,5\nPara,55,15"
  landmarks = """
    Danga,College,95,5,15,yes
    Danga,Bazar,55,5,12,
    Para,School,95,15,15,yes
    Para,House,55,15,10.5,
    """
  paths = """
    High road,12.2,"LINESTRING (55 5, 95 5)"
    Lane,11,"LINESTRING (55 15, 95 15)"
    """
  readings = "2028-02-28 18:00,11.00\n2028-02-29 18:00,10.00\n2028-03-01 06:00,14.00"
  expected = """
    Para,cut off,,School,,House,2028-02-28 18:00,1,0,1
    Danga,leave,2028-02-29 23:06,College,High road,Bazar,2028-03-01 00:00,1,0,1
    """
  expect bulletin_of(lowland(villages, landmarks, paths), readings, "--lead 90") == expected
}

test "the bulletin promises nothing about what's unknown" with scenarios {
  villages = "Para,55,5\nDanga,55,15\nChar,55,25\nBil,55,35\nHat,55,45"
  landmarks = """
    Para,School,95,5,13,yes
    Para,Clinic,55,5,unknown,
    Danga,Office,35,15,13,yes
    Danga,College,95,15,13,yes
    Char,Madrasa,95,25,13,yes
    Bil,Club,95,35,unknown,yes
    Hat,Well,55,45,,
    """
  paths = """
    Lane,unknown,"LINESTRING (55 5, 95 5)"
    Track,unknown,"LINESTRING (55 15, 35 15)"
    High road,12,"LINESTRING (55 15, 95 15)"
    Bil road,13,"LINESTRING (55 35, 95 35)"
    """
  readings = "2027-07-14 06:00,10.00"
  expected = """
    Bil,no shelter,,,,,,0,1,0
    Hat,no shelter,,,,Well,2027-07-14 06:00,1,0,0
    Para,unknown,,School,,,,0,1,1
    Char,unknown,,Madrasa,,,,0,0,1
    Danga,open,,College,High road,,,0,0,2
    """
  expect bulletin_of(lowland(villages, landmarks, paths), readings) == expected
}

test "the bulletin takes the earlier threshold, and \"or lower\" as reached at the first row"
    with scenarios {
  villages = "Para,55,5\nChar,55,15"
  landmarks = """
    Para,School,95,5,13,yes
    Para,House,55,5,10.2,
    Char,Madrasa,95,15,13,yes
    Char,Well,55,15,,
    """
  paths = """
    Lane,10.5,"LINESTRING (55 5, 95 5)"
    Track,,"LINESTRING (55 15, 95 15)"
    """
  readings = "2027-07-14 06:00,8.00\n2027-07-14 16:00,11.00"
  expected = """
    Char,cut off,,Madrasa,,Well,2027-07-14 06:00,1,0,1
    Para,leave,2027-07-14 14:20,School,Lane,House,2027-07-14 13:20,1,0,1
    """
  plot = Plot {
    ..lowland(villages, landmarks, paths),
    gauge: "reading,River\n10,10\n14,14",
    embankments: `Bank,,"LINESTRING (25 -5, 25 65)"`,
  }

  expect bulletin_of(plot, readings) == expected
}
