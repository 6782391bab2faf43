// The finalists that a planner is comparing, and what each of them is best at.
import json { Json }
import ./assessment { Assessment }
import ./species { Species }

pub const max_finalists = 4

pub type Shortlist { pub readonly trees: List<Species> }
  where trees.size <= max_finalists and every later in 0..trees.size {
    every earlier in 0..later { trees[earlier] != trees[later] }
  }

pub Shortlist is Json

pub fn Shortlist.new() -> Shortlist { Shortlist { trees: [] } }

// Adds a tree or removes it. Returns false if there's no room to add it.
pub fn Shortlist.toggle(edit self, tree: Species) -> Bool {
  claim result == (old @trees.has(tree) or old @trees.size < max_finalists)
  claim every other: Species {
    @trees.has(other)
      == if result and other == tree { not old @trees.has(other) } else { old @trees.has(other) }
  }

  if @trees.find(tree) is some(at) {
    @trees.remove(at)
  } else if @trees.size < max_finalists {
    @trees.push(tree)
  } else {
    return false
  }

  true
}

pub table Merit | label: Str {
  shade         | "Most shade"
  water         | "Least water"
  thrift        | "Most shade per liter"
}

// Finalists that tie share a merit. A tree whose shade shows as 0.0% has none, however little it
// drinks, and keeps none from the others.
pub fn merits(one: Assessment, finalists: [Assessment]) -> List<Merit> {
  spec is_in_running = finalists.size >= 2 and one.gives_shade()
  claim result.has(:shade)
    == (is_in_running
      and not any other in finalists { other.gives_shade() and other.added > one.added })
  claim result.has(:water)
    == (is_in_running and not any other in finalists {
      other.gives_shade() and other.daily_liters < one.daily_liters
    })

  claim result.has(:thrift)
    == (is_in_running and not any other in finalists {
      other.gives_shade() and other.added * one.daily_liters > one.added * other.daily_liters
    })

  if finalists.size < 2 or not one.gives_shade() { return [] }
  Merit.all.filter(
    merit => finalists.all(other => not other.gives_shade() or is_as_good(merit, one, other))
  )
}

fn is_as_good(merit: Merit, one: Assessment, other: Assessment) -> Bool {
  match merit {
    :shade => one.added >= other.added
    :water => one.daily_liters <= other.daily_liters
    :thrift => one.added * other.daily_liters >= other.added * one.daily_liters
  }
}
