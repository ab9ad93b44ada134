// Examples of how the findings are printed.
import ./fixtures { report_on, section_of }

test "every reason to pull a document is printed under it" {
  report = report_on([
    "1|1|20000101|DEED|P1|404|ANN||CY",
    "1|2||||9|||BOB",
    "2|1|20010101|MTG|P1||BOB||BANK",
    "3|1|20020101|REL|P1",
    "4|1|20000101|REL|P1|2",
    "4|2||||1",
    "5|1|20020101|REL|P2|2",
    "6|1|20020101|REL|P1|2|BOB",
    "7|1|20020101|LIEN|P1",
    "8|1|20020101|DEED|P2|1",
    "9|1|19990101|DEED|P2",
    "10|1|20020101|JUDG|||CY",
  ])
  expected = """
    1
      the chain starts here, and its grantors' title is only presumed
      grantees with no stated portion were given equal ones
    3
      release that references nothing, so it closes nothing
    4
      release of 2, but recorded before it
      release of 1, which isn't a mortgage indexed to this parcel
    5
      release of 2, but only for other parcels
    6
      release of 2, but its grantors don't match the lenders
    7
      not a deed, mortgage or release, so its effect is unknown
    8
      refers to this parcel's documents, but doesn't list the parcel
    9
      referenced by 1, but not indexed to this parcel
    10
      lists no parcel, but names CY
    404
      referenced by 1, but not in the index
    """
  expect section_of(report, "DOCUMENTS TO PULL AND READ").map(line => line[2..]) == expected.lines()
  expect section_of(report, "APPARENT OWNERS") == ["  1/2  BOB", "  1/2  CY"]
}

test "a mortgage is printed with all of its parties, even on a parcel with no deed" {
  report = report_on(["1|1|20000101|MTG|P1||ANN||FIRST BANK", "1|2|||||BOB||SECOND BANK"])
  expect section_of(report, "APPARENTLY OPEN MORTGAGES")
    == ["  1  2000-01-01  MTG", "    borrower: ANN; BOB", "    lender:   FIRST BANK; SECOND BANK"]
  expect section_of(report, "CHAIN OF OWNERS (0 breaks)")
    == ["  No deed shows who the first owners were"]
  expect section_of(report, "APPARENT OWNERS") == ["  1  (unknown owner)"]
}

test "the first deed's grantors are all presumed owners, under their approved names" {
  report = report_on(
    [
      "1|1|20000101|DEED|P1||ANNIE||DEE",
      "1|2|||||NAN",
      "1|3|||||BOB|1/2",
      "1|4|||||CY",
    ],
    "ANNIE = ANN\nNAN = ANN",
  )
  expect section_of(report, "CHAIN OF OWNERS (0 breaks)")[..6] == [
    "  Presumed owners before 1",
    "    1/2  BOB",
    "    1/4  ANN",
    "    1/4  CY",
    "  1  2000-01-01  DEED",
    "    from ANN (indexed as ANNIE; NAN): 1/4",
  ]
}

test "a mortgage that's released twice is printed with the earlier release" {
  report = report_on(["M|1|20000101|MTG|P1", "A|1|20020101|REL||M", "B|1|20010101|SAT||M"])
  expect section_of(report, "RELEASED MORTGAGES").last() == "    release:  B  2001-01-01  SAT"
}
