// Pasted text brings along characters that nobody can see.
import ./imports { shown_questions, shown_rows }
import ./office { resolve_staff }

test "direction marks around a name are ignored" {
  report = resolve_staff(["\u{202a}Ann Lee\u{202c},Accounts\u{200e},,,1"])
  expect shown_rows(report) == ["ann fin-acc - -"]
}

test "a cell that has just a direction mark is blank" {
  expect shown_rows(resolve_staff(["Ann Lee,\u{200f},,,1"])) == ["ann - - -"]
}

test "a joiner or a non-joiner is part of a name's spelling" {
  name = each("A\u{200c}nn Lee", "A\u{200d}nn Lee")
  expect shown_questions(resolve_staff(["{name},,,,1"]))
    == ["No person is called \"{name}\". Which is meant? [0]"]
}
