// Everything that a planner has entered.
import ./growth { Age }
import ./ranking { Filters }
import ./shortlist { Shortlist }
import ./street { Street }
import ./times { Times }

pub data Study {
  street: Street = Street {},
  times: Times = Times {},
  age: Age = 15,
  filters: Filters = Filters {},
  finalists: Shortlist = Shortlist(),
}
