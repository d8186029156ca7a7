// Imports a sheet of expenses. It prints the questions, settles them as a person would, and
// then prints the keys.
import byname { Answer, Catalog, Column, Correction, Layout, Link, Report }
import csv

const sheet = """
  Person,Team,Department,Amount
  Sam Roy,Accounts,Sales,120
  Ann Lee,Accounts,,45
  Sam Roy,Accounts,Finance,80
  sam roy,accounts,FIN,15
  Ann Lee,Accounts,Fniance,60
  Ann Lee,Payroll,Finance,30
  """

const expenses = Layout {
  columns: [
    Column { heading: "Person", collection: "person" },
    Column { heading: "Team", collection: "team" },
    Column { heading: "Department", collection: "department" },
  ],
  links: [
    Link { from: "Person", relation: "works in", to: "Team" },
    Link { from: "Team", relation: "belongs to", to: "Department" },
  ],
}

// A real program would load these from its database.
fn load_catalog() -> Catalog {
  var catalog = Catalog.new()
  for name in ["person", "team", "department"] { catalog.add_collection(name) }
  catalog.add_relation("works in", from: "person", to: "team")
  catalog.add_relation("belongs to", from: "team", to: "department")

  catalog.add_record("department", "D1", "Finance")
  catalog.add_record("department", "D2", "Sales")
  catalog.add_alias("department", "D1", "Fin")

  teams = [("T1", "Accounts", "D1"), ("T2", "Accounts", "D2"), ("T3", "Payroll", "D1")]
  for (key, name, department) in teams {
    catalog.add_record("team", key, name)
    catalog.relate("belongs to", key, department)
  }

  people = [
    ("P1", "Ann Lee", "T1"),
    ("P2", "Sam Roy", "T1"),
    ("P3", "Sam Roy", "T1"),
    ("P4", "Sam Roy", "T2"),
  ]

  for (key, name, team) in people {
    catalog.add_record("person", key, name)
    catalog.relate("works in", key, team)
  }

  catalog
}

fn print_keys(report: Report) {
  for row in 0..report.rows.size {
    if report.keys(row) is some(keys) {
      Console.print("row {row}: {keys.map(key => key else "(blank)").join(" ")}")
    } else {
      Console.print("row {row}: not imported")
    }
  }
}

fn main() {
  catalog = load_catalog()
  lines = csv.rows(sheet, ',')
  first = byname.resolve(catalog, expenses, lines[0], lines[1..])

  var answers = List<Answer>(), corrections = List<Correction>()
  var corrector = byname.corrector_for(catalog, expenses, lines[0], lines[1..], [])
  for question in first.questions {
    Console.print("rows {question.rows}: {question.issue}")
    match question.issue {
      :ambiguous(found) => {
        Console.print("  of {found.choices.map(record => record.key).join(" and ")}, we pick P3")
        answers.push(found.answer("P3"))
      }
      :unknown(_, _) | :conflict(_) => {
        suggestions = corrector.suggestions(question)
        best = suggestions.first() else continue
        Console.print("  we take the suggestion \"{best.text}\"")
        corrections.push(corrector.accept(question, best))
      }
    }
  }

  report = byname.resolve(catalog, expenses, lines[0], lines[1..], answers, corrections)
  for cell in report.corrected {
    Console.print("row {cell.row}: {cell.heading} \"{cell.typed}\" is read as \"{cell.text}\"")
  }

  print_keys(report)
}
