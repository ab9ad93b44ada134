import ./fixtures { fixed_index }
import ./index { read_index }
import ./names { read_aliases }

fn chain_of(rows: [Str], aliases: Str = "") -> Chain {
  build(read_index(fixed_index(rows)).values(), read_aliases(aliases), [])
}

fn Chain.summary(self) -> Text {
  owners = @owners.map(holding => match holding.owner {
    :named(name) => "{name} {holding.share}"
    :unknown => "unknown {holding.share}"
  })

  breaks = @links.filter(link => link.is_break()).map(link => "break {link.deed.number}")
  (owners.sorted() + breaks).join(", ")
}

expect chain_of([]).summary() == "unknown 1"

test "the first grantor is presumed to hold only what they convey" {
  chain = chain_of(["D1|1|20010101|DEED|P1||ANN|1/3|BOB", "D2|1|20020101|DEED|P1||ANN||CY"])
  expect chain.summary() == "BOB 1/3, unknown 2/3, break D2"
}

test "an impossible first deed is a break, and the next is the root" {
  chain = chain_of([
    "D1|1|20010101|DEED|P1||ANN|2/3|CY",
    "D1|2|||||BOB|2/3",
    "D2|1|20020101|DEED|P1||CY||DEE",
  ])
  expect chain.summary() == "DEE 1, break D1"
  expect chain.root is :presumed("D2")
}

test "so is a first deed whose grantors are missing or ambiguous" {
  (first, second) = each(("|", ""), ("CY|1/2", "CY"))
  chain = chain_of([
    "D1|1|20010101|DEED|P1||{first}|BOB",
    "D1|2|||||{second}",
    "D2|1|20020101|DEED|P1||CY||DEE",
  ])
  expect chain.summary() == "DEE 1, break D1"
  expect chain.root is :presumed("D2")
}

test "a changed name breaks the chain, and all that follows, until its alias is approved" {
  rows: List<Str> = [
    "D1|1|20010101|DEED|P1||ANN||SMITH MARY",
    "D2|1|20020101|DEED|P1||SMITH MARY A||BOB",
    "D3|1|20030101|DEED|P1||BOB||CY",
  ]
  expect chain_of(rows).summary() == "SMITH MARY 1, break D2, break D3"
  expect chain_of(rows, "SMITH MARY A = SMITH MARY").summary() == "CY 1"
}

test "a son can't convey his father's share" {
  rows: List<Str> = [
    "D1|1|20010101|DEED|P1||ANN||SMITH JOHN",
    "D2|1|20020101|DEED|P1||SMITH JOHN JR||BOB",
  ]
  expect chain_of(rows).summary() == "SMITH JOHN 1, break D2"
}

test "a share can't be sold twice" {
  chain = chain_of(["D1|1|20010101|DEED|P1||ANN||BOB", "D2|1|20010101|DEED|P1||ANN||CY"])
  expect chain.summary() == "BOB 1, break D2"
}

test "shares stay exact through fifty splits" {
  var rows = List<Text>()
  for at in 0..50 {
    rows.push("D{at}|1|20010101|DEED|P1||HEIR {at}||HEIR {at + 1}|1/3")
    rows.push("D{at}|2|||||||TRUST")
  }

  whole = "717897987691852588770249"
  expect chain_of(rows.map(row => row[..])).summary()
    == "HEIR 50 1/{whole}, TRUST 717897987691852588770248/{whole}"
}
