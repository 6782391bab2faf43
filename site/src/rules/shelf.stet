// The studies that have been replaced by others, which are kept so that no work is lost.
import json { Json }
import ./study { Study }

// The latest is first. Other files can't write `studies`, and nothing here removes one.
pub type Shelf { pub readonly studies: List<Study> }

pub Shelf is Json

pub fn Shelf.new() -> Shelf { Shelf { studies: [] } }

pub fn Shelf.add(edit self, study: Study) {
  claim @studies.first() == study
  claim every other in old @studies { @studies.has(other) }

  @studies.retain(other => other != study)
  @studies.insert(0, study)
}

test "a study that's added again moves to the top, and is there once" {
  var shelf = Shelf()
  for age in [Int(1), 2, 3, 2] { shelf.add(Study { age }) }
  expect shelf.studies.map(it => Int(it.age)) == [2, 3, 1]
}
