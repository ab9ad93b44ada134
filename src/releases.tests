import server/scenarios { CommandResult, run_command, write_file }
import ./fixtures {
  after_joint_purchase, fixed_index, joint_mortgage, later_pulls, mortgages_under,
}
import ./main { with_tool }
import ./mortgages { Obstacle }
import ./search { reasons }

test "a release is pulled unless every lender gave it" {
  lender = "M1|2|||||||SECOND BANK"
  expect reasons("X", [lender, "X|1|20020101|REL|P1|M1|{each("FIRST BANK", "SECOND BANK")}"])
    == [:release_not_by_lender("M1")]
  expect reasons("X", [lender, "X|1|20020101|REL|P1|M1|SECOND BANK", "X|2|||||1ST BANK"]).is_empty()
  release = "X|1|20020101|REL|P1|M2|FIRST BANK"
  expect reasons("X", ["M2|1|20010101|MTG|P1||BOB||1ST BANK", release]).is_empty()
  expect reasons("X", ["M2|1|20010101|MTG|P1||BOB", release]) == [:release_not_by_lender("M2")]
}

test "a doubtful release is pulled" {
  expect reasons("X", ["X|1|20020101|REL|P1||FIRST BANK||BOB"]) == [:release_without_reference]
  expect reasons("X", ["X|1|20020101|REL|P1|D1"]) == [:release_of_something_else("D1")]
  expect reasons("X", ["X|1|20020101|REL|P1|M1|BOB"]) == [:release_not_by_lender("M1")]
  expect reasons("X", ["X|1|20000101|REL|P1|M1"])
    == [:release_not_applied("M1", :recorded_too_early)]
  expect reasons("X", ["X|1|20020101|REL|P2|M1"])
    == [:release_not_applied("M1", :other_parcels_only)]
}

test "a release of a share is pulled for each mortgage, unless it's too early or for other parcels" {
  (heading, obstacle) = each(
    ("20020101|REL|P1", Obstacle.share_only),
    ("20000101|REL|P1", Obstacle.recorded_too_early),
    ("20020101|REL|P2", Obstacle.other_parcels_only),
  )
  expect reasons("X", [
    "M2|1|20010101|MTG|P1||BOB||FIRST BANK",
    "X|1|{heading}|M1|ZED|1|YAN",
    "X|2||||M2|{each("ZED|999/1000", "||YAN|1/2")}",
  ]) == [:release_not_applied("M1", obstacle), :release_not_applied("M2", obstacle)]
}

test "a mortgage's reasons stay together, with lenders before borrowers" {
  expect reasons("X", [
    "M2|1|20010101|MTG|P1||ROBERT||FIRST BANK",
    "X|1|20020101|REL||M1|ZED||YAN",
    "X|2||||M2",
  ])
    == [
      :release_not_by_lender("M1"),
      :release_omits_borrower("M1"),
      :release_not_by_lender("M2"),
      :release_omits_borrower("M2"),
    ]
}

test "a mortgage with no borrower has none to leave out" {
  rows: List<Str> = ["M2|1|20010101|MTG|P1||||BANK", "X|1|20020101|REL||M2|BANK||YAN"]
  expect reasons("X", rows).is_empty()
}

test "a later reference is doubted like the first" {
  rows: List<Str> = ["X|1|20020101|REL|P1|M1|FIRST BANK", "X|2||||M404"]
  expect reasons("X", rows) == [:release_of_something_else("M404")]
  expect reasons("M404", rows) == [:not_in_index("X")]
}

test "releases of a share close nothing, even together, and are pulled" with scenarios {
  input = joint_mortgage("M1")
    + joint_mortgage("M2")
    + joint_mortgage("M3")
    + after_joint_purchase([
      "R1|1|20020101|REL||M1|BANK|1/2|ANN",
      "R2|1|20020101|REL||M1|BANK|1/2|BOB",
      "R3|1|20020101|REL||M2|BANK||ANN|1/2",
      "R4|1|20020101|REL||M2|BANK||ANN",
      "R4|2|||||||BOB",
      "R5|1|20020101|REL||M3|BANK|1|ANN",
      "R5|2|||||||BOB",
    ])
  with_tool(() => {
    run = run_command("- P1", input: input)
    expect run.exit_code == 0
    expect mortgages_under(run.stdout, "APPARENTLY OPEN MORTGAGES") == "M1"
    expect mortgages_under(run.stdout, "RELEASED MORTGAGES") == "M2 R4 M3 R5"
    expect later_pulls(run.stdout) == [
      "  M1",
      "    apparently open mortgage",
      "  R1",
      "    release of M1, but it may be only of a share",
      "  R2",
      "    release of M1, but it may be only of a share",
      "  R3",
      "    release of M2, but it may be only of a share",
    ]
  })
}

test "a release that leaves out a borrower closes its mortgage, but is pulled" with scenarios {
  input = ["M1", "M2", "M3", "M4"].map(number => joint_mortgage(number)).join("")
    + after_joint_purchase([
      "R1|1|20020101|REL||M1|BANK||ANN",
      "R2|1|20020101|REL||M2|BANK||BOB",
      "R2|2|||||||ANNIE",
      "R2|3|||||||CY",
      "R3|1|20020101|REL||M3|BANK",
      "R4|1|20020101|REL||M4|TRUST||CY",
    ])
  with_tool(() => {
    write_file("aliases", "ANNIE = ANN")
    run = run_command("- P1 --aliases aliases", input: input)
    expect run.exit_code == 0
    expect mortgages_under(run.stdout, "RELEASED MORTGAGES") == "M1 R1 M2 R2 M3 R3 M4 R4"
    expect later_pulls(run.stdout) == [
      "  R1",
      "    release of M1, but it doesn't name every borrower",
      "  R4",
      "    release of M4, but its grantors don't match the lenders",
      "    release of M4, but it doesn't name every borrower",
    ]
  })
}

test "a release's third reference is examined like the others" with scenarios {
  input = joint_mortgage("M1")
    + joint_mortgage("M2")
    + joint_mortgage("M3", lender: "TRUST")
    + after_joint_purchase(["R1|1|20020101|REL||M1|BANK||ANN", "R1|2||||M2|||BOB", "R1|3||||M3"])
  with_tool(() => {
    run = run_command("- P1", input: input)
    expect run.exit_code == 0
    expect mortgages_under(run.stdout, "RELEASED MORTGAGES") == "M1 R1 M2 R1 M3 R1"
    expect later_pulls(run.stdout)
      == ["  R1", "    release of M3, but its grantors don't match the lenders"]
  })
}

// None of these releases closes M1.
pub fn futile_releases() -> Text {
  fixed_index([
    "D1|1|19700101|WD|P1||OLD||ANN",
    "M1|1|19800101|MTG|P1|E1|ANN||BANK",
    "M1|2|||||BOB",
    "E1|1|19600101|EASE|P2||ZED||POWER CO",
    "R1|1|19790101|REL||M1|BANK||ANN",
    "R2|1|19790101|REL||M1|BANK||ANN",
    "R2|2|||||||BOB",
    "R3|1|19850101|REL|P2|M1|BANK|1/2",
    "R4|1|19850101|REL|P2|M1|BANK",
    "R5|1|19860101|SAT|P1||BANK||ANN",
  ])
}

test "a release that's too early or for other parcels gets just that reason" with scenarios {
  expected = """
    DRAFT TITLE REPORT FOR PARCEL P1
    Made from the index alone, for an examiner to verify.

    CHAIN OF OWNERS (0 breaks)
      First owners, as given
        1  OLD
      D1  1970-01-01  WD
        from OLD: 1
        to   ANN: 1

    APPARENT OWNERS
      1  ANN

    APPARENTLY OPEN MORTGAGES
      M1  1980-01-01  MTG
        borrower: ANN; BOB
        lender:   BANK

    RELEASED MORTGAGES
      none

    DOCUMENTS TO PULL AND READ
      E1
        referenced by M1, but not indexed to this parcel
      M1
        apparently open mortgage
      R1
        release of M1, but recorded before it
      R2
        release of M1, but recorded before it
      R3
        release of M1, but only for other parcels
      R4
        release of M1, but only for other parcels
      R5
        release that references nothing, so it closes nothing

    """
  with_tool(() => {
    expect run_command("- P1 --owner OLD", input: futile_releases())
      == CommandResult { stdout: expected }
  })
}
