// How a refusal reads to the person who gets it.
import byname { Link }
import ./imports { Import }

fn refusal(job: Import) -> Text {
  _ = job.report() catch e { return "{e}" }
  panic("the sheet was accepted")
}

test "a refused sheet or layout says what's wrong with it" {
  expect refusal(Import.new(["Ann,Accounts"]))
    == "the row at index 0 has 2 cells, and the header has 3"

  var job = Import.new(["Ann,Finance"])
  job.header = ["Person", "Dept"]
  expect refusal(job) == `the sheet has no column "Team"`

  job = Import.new(["Ann,Accounts,Finance"])
  job.layout.links.push(Link { from: "Dept", relation: "belongs to", to: "Team" })
  expect refusal(job) == `a link gives "belongs to" a "dept" where it needs a "team"`
}

fn refusal_to_correct(heading: Text?, text: Str) -> Text {
  var job = Import.new(["Ann,Payroll,Finance"])
  job.correct(text, heading) catch e { return "{e}" }
  panic("the correction was accepted")
}

test refusal_to_correct {
  none, "Accounts"  => "a conflict's correction needs the heading of one of its cells"
  "Dept", "Sales"   => `the question isn't a conflict that blames "Dept"`
  "Team", "Nowhere" => `no team is called "Nowhere"`
}
