// What a report can blame for a field being missing or holding a value, and the words for each.
import ./citations { Citation }
import ./types { Type }

// A step's add or change, and the type of the value that it leaves.
pub data Write { step: Text, type: Type }

// Why a field isn't there.
pub type Cause =
  | deleted(Text, Text)        // The step, and the field.
  | renamed(Text, Text, Text)  // The step, the old name and the new one.
  | only_some_arms(Text)       // The branch.
  | expected_missing(Text)     // The test that has an arm for records whose input lacks it.

pub Cause is Shown {
  fn text(self) -> Text {
    match self {
      :deleted(step, field) => "'{step}' deleted {field}"
      :renamed(step, from, to) => "'{step}' renamed {from} to {to}"
      :only_some_arms(branch) => "not every arm of '{branch}' is sure to produce it"
      :expected_missing(branch) => "'{branch}' lets records through without it"
    }
  }
}

// Why a field holds a value.
pub type Source =
  | input(Text)  // The input's field, whose type a need may narrow.
  | written(Write)
  // The test that has an arm for an input of this kind, so no need may rule it out.
  | expected(Text)

pub spec fn Source.citation(self) -> Citation {
  match self {
    :input(field) => :input(field)
    :written(write) => :write(write)
    :expected(branch) => :test(branch)
  }
}

pub Source is Shown {
  fn text(self) -> Text {
    match self {
      :input(field) => "the input may have {field}"
      :written(write) => "'{write.step}' wrote it as {write.type}"
      :expected(branch) => "'{branch}' lets it through"
    }
  }
}
