// What the analysis finds.
import ./faults { Fault }
import ./pipeline { ArmName, Point }
import ./schema { Schema }
import ./waste { Waste }

pub data Report {
  // The fields of the input that something may read, in the order that they're first needed.
  input: Schema,
  // What comes out for such an input, for each field that the pipeline or the request mentions.
  output: Schema,
  // The needs that such an input may leave unmet, in the pipeline's order. If there are none, but
  // every route to the end has an arm that's never taken, that's the one fault.
  faults: List<Fault>,
  // The work that makes no difference to the requested output, in the pipeline's order.
  waste: List<Waste>,
  // The fields that can be dropped at each point that has any, in the pipeline's order.
  drops: Map<Point, List<Text>>,
  // The last points at which each field that's mentioned or dropped is needed, in order. There are
  // several if it depends on the arm, or if the field is set again once its old value is done with.
  last_needed: Map<Text, List<Point>>,
  // The arms of tests that nothing in their field can enter, in the pipeline's order.
  never_taken: List<ArmName> = [],
}

pub spec fn Report.has_no_unmet_need(self) -> Bool {
  every fault in @faults { fault.problem is :nothing_comes_out }
}

pub spec fn Report.drops_at_start(self, field: Text) -> Bool {
  @drops.get(:start) is some(fields) and fields.has(field)
}

// A summary for people to read. It leaves out `last_needed`, which mostly repeats the drops.
pub Report is Shown {
  fn text(self) -> Text {
    var sections: List<Text> = [
      section("Input", @input.fields.map((field, shape) => "{field}: {shape}")),
      section("Output", @output.fields.map((field, shape) => "{field}: {shape}")),
      section("Faults", @faults.map(fault => "{fault}")),
      section("Wasted work", @waste.map(item => "{item}")),
      section("Can be dropped", @drops.map((point, fields) => "{point}: {fields.join(", ")}")),
    ]

    if not @never_taken.is_empty() {
      sections.push(section("Never taken", @never_taken.map(arm => "{arm}")))
    }

    sections.join("\n")
  }
}

fn section(title: Str, lines: [Text]) -> Text {
  if lines.is_empty() { "{title}: none" } else { "{title}:\n  {lines.join("\n  ")}" }
}
