import server/scenarios { run_command, write_file }
import ./fixtures { after_joint_purchase, fixed_index, later_pulls, section_of }
import ./histories { Name, people }
import ./main { sample, with_tool }
import ./papers { Paper, overlap, reasons_for, reports_on }
import ./period { pulls_since }
import ./search { reasons }

test "a document with no parcel is pulled if it names an owner" {
  owner = each("ANN", "BOB")
  expect reasons("X", ["X|1|20020101|JUDG|||ZED||{owner}"]) == [:names_a_party(owner)]
  expect reasons("X", ["X|1|20020101|REL||M404|FIRST BANK||BOB"]) == [:names_a_party("BOB")]
  expect reasons("X", ["X|1|20020101|JUDG|||ZED||CY"]).is_empty()
  expect reasons("X", ["M7|1|20010101|MTG|P7||BOB", "X|1|20020101|REL||M7|||BOB"]).is_empty()
}

test "an owner is recognized on either side of any document, on any line and under an alias" {
  name = each("BOB", "ROBERT")
  heading = "X|1|20020101|{each("DEED", "MTG", "JUDG")}|||ZED||YAN"
  expect reasons("X", [heading, "X|2|||||{each("", "||")}{name}"]) == [:names_a_party("BOB")]
}

test "a grantee who got nothing is searched for by name" {
  expect reasons("X", ["D2|1|20020101|DEED|P1||ZED||CY", "X|1|20030101|MTG|||CY"])
    == [:names_a_party("CY")]
}

test "of the other parties, just those to the parcel's deeds and its borrowers are searched for" {
  code = each("DEED", "MTG", "REL", "LIEN")
  parcel = each("P1", "P7", "")
  is_grantor = each(true, false)
  found = reasons("X", [
    "Y|1|20020101|{code}|{parcel}|D1|{each("ZED||YAN", "")}",
    "Y|2|||||{if is_grantor { "" } else { "||" }}CYRUS",
    "X|1|20030101|JUDG|||CY",
  ])
  is_searched = parcel == "P1" and (code == "DEED" or (code == "MTG" and is_grantor))
  expect found == if is_searched { [:names_a_party("CY")] } else { [] }
}

test "a document is searched by name unless it, or one that it references, lists a parcel" {
  code = each("LIEN", "ASGN")
  expect reasons("X", ["J|1|20010101|JUDG", "X|1|20020101|{code}||J|BOB"])
    == [:names_a_party("BOB")]
  expect reasons("X", ["X|1|20020101|{code}|P7||BOB"]).is_empty()
}

test "a judgment or a lien is searched by name even if it references the parcel's own documents" {
  expect reasons("X", ["X|1|20020101|{each("JUDG", "LIEN")}||M1|ROBERT"])
    == [:type_not_followed, :names_a_party("BOB")]
}

test "an owner who is only given is searched for by name" with scenarios {
  with_tool(() => {
    run = run_command("- P1 --owner CY", input: sample() + fixed_index(["J|1|20000101|JUDG|||CY"]))
    expect run.stdout.contains("  J\n    lists no parcel, but names CY\n")
  })
}

test "whoever sold, bought or mortgaged the parcel is searched for by name" with scenarios {
  input = after_joint_purchase([
    "D2|1|20030101|WD|P1||ANNE||CY",
    "M1|1|20030201|MTG|P1||DEE||BANK",
    "D3|1|20030301|WD|P2|D1|BOB||EVE",
    "J1|1|20040101|JUDG|||CYRUS||CREDITOR",
    "J2|1|20040101|JUDG|||ANNE||CREDITOR",
    "J3|1|20040101|JUDG|||DEE||CREDITOR",
    "J4|1|20040101|JUDG|||BANK||CREDITOR",
    "J5|1|20040101|JUDG|||EVE||CREDITOR",
  ])
  with_tool(() => {
    write_file("aliases", "CYRUS = CY")
    run = run_command("- P1 --aliases aliases", input: input)
    expect run.exit_code == 1
    expect later_pulls(run.stdout) == [
      "  D2",
      "    break in the chain",
      "  D3",
      "    refers to this parcel's documents, but doesn't list the parcel",
      "  J1",
      "    lists no parcel, but names CY",
      "  J2",
      "    lists no parcel, but names ANNE",
      "  J3",
      "    lists no parcel, but names DEE",
      "  M1",
      "    apparently open mortgage",
    ]
  })
}

test "an owner's judgment or lien is pulled, though it cites another parcel's document"
    with scenarios {
  input = fixed_index([
    "D1|1|19700101|WD|P1||OLD||ANN",
    "M9|1|20030101|MTG|P2||ANN||BANK",
    "J1|1|20100101|JUDG||M9|ANN||CREDITOR",
    "J2|1|20100101|JUDG||M9|STRANGER||CREDITOR",
    "L1|1|20110101|LIEN||M9|ANN||CREDITOR",
    "L2|1|20110101|LIEN|P2||ANN||ROOFER",
    "A1|1|20050101|ASGN||M9|BANK||MERIDIAN",
    "A1|2|||||ANN",
    "R1|1|20120101|REL||M9|MERIDIAN||ANN",
  ])
  with_tool(() => {
    run = run_command("- P1 --owner OLD", input: input)
    expect run.exit_code == 0
    expect section_of(run.stdout, "DOCUMENTS TO PULL AND READ") == [
      "  J1",
      "    lists no parcel, but names ANN",
      "  L1",
      "    lists no parcel, but names ANN",
    ]

    expect pulls_since("2011-01-01", input, left_off: 1, options: " --owner OLD")
      == ["  L1", "    lists no parcel, but names ANN"]
  })
}

test "a judgment or a lien with no parcel is searched by name, whatever it references" (
  papers: List<Paper>,
) {
  (whole, _) = reports_on(papers)
  var dealers: List<Name> = [:ann, :bob]
  for paper in papers.filter(each => each.parcel == :this) {
    if paper.code is :wd | :mtg { dealers.append(paper.grantors) }
    if paper.code is :wd { dealers.append(paper.grantees) }
  }

  for at, paper in papers {
    named =
      reasons_for(whole, at).filter_map(each => each.strip_prefix("lists no parcel, but names "))
    if paper.parcel != :blank or paper.reading is not none {
      expect named.is_empty()
    } else if paper.code is :judg | :lien {
      sought = (paper.grantors + paper.grantees).filter(name => overlap([name], dealers))
      expect named == sought.first_items(1).map(name => people[name.person])
    } else if paper.targets(papers.size).any(target => papers[target].parcel != :blank) {
      expect named.is_empty()
    }
  }
}
