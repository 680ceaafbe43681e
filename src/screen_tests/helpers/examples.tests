// The tables and the conditions that several files of tests use.
import /src/condition { Condition }
import /src/samples { all_of, any_of, comparing }

pub const people = """
  name,city,age
  Ann,Leeds,34
  Bob,York,67
  Cara,Leeds,
  Dev,,45
  Eve,Leeds,70
  """

// This starts with the same three columns, so the tests below suit it too.
pub const customers: Str = embed "../../../sample/customers.csv"

pub const payments = """
  name,spent,day
  Ann,"1,200",2026-01-05 00:00:00
  Bob,£1200,05/01/2026
  Cy,1200.0,2026-01-05
  Di,90,2026-02-01
  Ed,n/a,never
  """

pub const in_leeds: Condition = comparing(1, :equals, "Leeds")
pub const in_york: Condition = comparing(1, :equals, "York")
pub const retired: Condition = comparing(2, :at_least, "65")

// Of the people, this selects Bob and Eve.
pub const mailing: Condition = all_of([any_of([in_leeds, in_york]), retired])
