// What the analysis finds.
import ./faults { Fault }
import ./schema { Schema }

pub data Report {
  // The fields of the input that something may read, in the order that they're first needed.
  input: Schema,
  // What comes out for such an input, for each field that the pipeline or the request mentions.
  output: Schema,
  // The needs that such an input may leave unmet, in the pipeline's order.
  faults: List<Fault>,
}
