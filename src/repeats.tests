import server/scenarios { CommandResult, run_command }
import ./fixtures { fixed_index }
import ./main { with_tool }
import ./papers { Paper, overlap, reasons_for, reports_on }

test "a deed that may be recorded again is pulled, and the chain is left alone" with scenarios {
  input = fixed_index([
    "D1|1|19700101|WD|P1||OLD||ANN",
    "D2|1|19800101|WD|P1|D1|ANN|1/2|BOB",
    "D3|1|19800201|WD|P1|D2|ANN|1/2|BOB",
    "D4|1|20050101|WD|P1|D3|BOB||CY",
    "D5|1|20050201|WD|P1|D4|BOB||CY",
  ])
  expected = """
    DRAFT TITLE REPORT FOR PARCEL P1
    Made from the index alone, for an examiner to verify.

    CHAIN OF OWNERS (1 break)
      First owners, as given
        1  OLD
      D1  1970-01-01  WD
        from OLD: 1
        to   ANN: 1
      D2  1980-01-01  WD
        from ANN: 1/2, now holds 1/2
        to   BOB: 1/2
      D3  1980-02-01  WD
        from ANN: 1/2
        to   BOB: 1/2, now holds 1
      D4  2005-01-01  WD
        from BOB: 1
        to   CY: 1
      D5  2005-02-01  WD
        BREAK: BOB holds no share
        to   CY: nothing, now holds 1

    APPARENT OWNERS
      1  CY

    APPARENTLY OPEN MORTGAGES
      none

    RELEASED MORTGAGES
      none

    DOCUMENTS TO PULL AND READ
      D3
        may be D2 recorded again
      D5
        break in the chain
        may be D4 recorded again

    """
  with_tool(() => {
    expect run_command("- P1 --owner OLD", input: input)
      == CommandResult { exit_code: 1, stdout: expected }
  })
}

fn Paper.is_in_chain(self) -> Bool { @code == :wd and @parcel == :this and @reading != :void }

test "a deed is pulled last of all for each earlier one that it may repeat" (
  drawn: List<(Paper, Bool)>,
) {
  // About half are made deeds of the parcel, so that repeats are common.
  papers = drawn.map(((paper, is_deed)) => {
    if is_deed { Paper { ..paper, code: :wd, parcel: :this } } else { paper }
  })

  (whole, trimmed) = reports_on(papers)
  for at, paper in papers {
    repeated = paper.targets(papers.size).filter(target => {
      earlier = papers[target]
      paper.is_in_chain()
        and paper.reading is none
        and earlier.is_in_chain()
        and (Int(earlier.day), target) < (Int(paper.day), at)
        and overlap(paper.grantors, earlier.grantors)
        and overlap(paper.grantees, earlier.grantees)
    })

    reasons = reasons_for(whole, at)
    expect reasons
      == reasons.filter(reason => not reason.ends_with("recorded again"))
        + repeated.map(target => "may be {target} recorded again")
    if not repeated.is_empty() { expect reasons_for(trimmed, at) == reasons }
  }
}
