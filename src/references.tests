import server/scenarios { run_command }
import ./fixtures { after_joint_purchase, later_pulls, section_of }
import ./main { with_tool }
import ./search { reasons }

test "other types are pulled, even if only references tie them to the parcel" {
  expect reasons("X", ["X|1|20020101|LIEN|P1"]) == [:type_not_followed]
  expect reasons("X", ["X|1|20020101|ASGN||M1"]) == [:type_not_followed]
  expect reasons("X", ["R|1|20020101|REL||M1", "R|2||||X", "X|1|20030101|RESC||R"])
    == [:type_not_followed]
}

test "a deed that may be indexed to the wrong parcel is pulled, but not that parcel's history" {
  rows: List<Str> = ["X|1|20020101|DEED|P7|D1|BOB||CY", "Y|1|20030101|DEED|P7|X|CY||DEE"]
  expect reasons("X", rows) == [:parcel_not_listed]
  expect reasons("Y", rows).is_empty()
}

test "an earlier document is pulled if it's referenced but not indexed to the parcel" {
  deed = "D2|1|20020101|DEED|P1|X|BOB||CY"
  expect reasons("X", [deed]) == [:not_in_index("D2")]
  expect reasons("X", [deed, "X|1|19990101|DEED|{each("P7", "")}"]) == [:indexed_elsewhere("D2")]
  expect reasons("X", ["D2|1|20020101|DEED|P7|X", "D2|2||||D1"]).is_empty()
}

test "all the references of a document with no parcel count" {
  expect reasons("M404", ["X|1|20020101|ASGN||M1", "X|2||||M404"]) == [:not_in_index("X")]
  expect reasons("X", ["M7|1|20010101|MTG|P7", "X|1|20020101|REL||M404|||BOB", "X|2||||M7"])
    .is_empty()
}

test "a mortgage that references the parcel's deed without listing the parcel is pulled"
    with scenarios {
  input = after_joint_purchase(["M1|1|20010101|MTG|{each("", "P2")}|D1|ANN||BANK", "M1|2|||||BOB"])
  with_tool(() => {
    run = run_command("- P1", input: input)
    expect run.exit_code == 0 and section_of(run.stdout, "APPARENTLY OPEN MORTGAGES") == ["  none"]
    expect later_pulls(run.stdout)
      == ["  M1", "    refers to this parcel's documents, but doesn't list the parcel"]
  })
}
