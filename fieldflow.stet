// Works out how fields flow through a pipeline of record-processing steps: the input that it needs,
// the output that it guarantees, its faults, its wasted work, and where each field can be dropped.

pub module

import ./src/analysis
import ./src/blame
import ./src/citations
import ./src/faults
import ./src/pipeline
import ./src/report
import ./src/schema
import ./src/types
import ./src/waste

// The types that declare a pipeline, and what's wanted of it. The functions below build most.

pub type Pipeline = pipeline.Pipeline
pub type InvalidPipeline = pipeline.InvalidPipeline
pub type Stage = pipeline.Stage
pub type Step = pipeline.Step
pub type Action = pipeline.Action
pub type Branch = pipeline.Branch
pub type Arm = pipeline.Arm
pub type Need = pipeline.Need
pub type Request = pipeline.Request

// The types that describe a field, both in a pipeline and in a report.

pub type Type = types.Type
pub type Shape = schema.Shape

// The types that read a report: its schemas, its wasted work, and the places that it names.

pub type Report = report.Report
pub type Schema = schema.Schema
pub type Waste = waste.Waste
pub type Reason = waste.Reason
pub type Point = pipeline.Point
pub type ArmName = pipeline.ArmName

// The types that read a report's faults: where each one is, what's wrong, and what's to blame.

pub type Fault = faults.Fault
pub type Site = pipeline.Site
pub type Problem = faults.Problem
pub type Cause = blame.Cause
pub type Write = blame.Write
pub type Limit = faults.Limit
pub type Expected = faults.Expected
pub type Source = blame.Source

// Only the proofs use this, and no report holds one. It's kept for programs that already import it.
pub type Citation = citations.Citation

// Some common types. Make others with `Type.named("money")`, and combine them with `union`.
pub const anything: Type = Type.anything()
pub const bool: Type = Type.named("bool")
pub const float: Type = Type.named("float")
pub const int: Type = Type.named("int")
pub const null: Type = Type.named("null")
pub const text: Type = Type.named("text")

// Analyzes a pipeline for the output that's wanted of it, which by default is the whole record.
// If you list the input's fields, the report also suggests dropping the unneeded ones at the start.
pub fn analyze(
  declared: Pipeline,
  request: Request = :at_least([]),
  input_fields: [Text] = [],
) -> Report {
  analysis.analyze(declared, request, input_fields)
}

// A step, whose actions happen in order. No other step or branch may have its name. Say that it
// has effects if it also saves, sends or filters records, so that its inputs aren't called wasted.
pub fn step(name: Str, take actions: List<Action>, has_effects: Bool = false) -> Stage {
  :step(pipeline.Step { name, actions, has_effects })
}

// Reads the fields in `needs`, and then sends the record down exactly one of two or more arms.
pub fn branch(name: Str, take needs: List<Need>, take arms: List<Arm>) -> Stage {
  :branch(pipeline.Branch { name, needs, arms })
}

// If an arm stops, its stages run, and then the record leaves the whole pipeline.
pub fn arm(name: Str, take stages: List<Stage>, stops: Bool = false) -> Arm {
  Arm { name, stages, stops }
}

// A test, which reads one field and sends the record down the first arm that takes it. Make its
// arms with `when`.
pub fn branch_on(name: Str, field: Str, take arms: List<Arm>) -> Stage {
  :branch(Branch { name, needs: [pipeline.need_of_test(field, arms)], arms, is_test: true })
}

// An arm of a test. It takes a missing field (`:absent`), a value of some type (`:present(type)`)
// or both (`:optional(type)`).
pub fn when(name: Str, take takes: Shape, take stages: List<Stage>, stops: Bool = false) -> Arm {
  Arm { name, stages, stops, takes }
}

// A field that has to be there, for a branch or for the output.
pub fn required(field: Str, type: Type = anything) -> Need {
  Need { field, type, is_required: true }
}

// A field that may be missing, but has to have this type if it's there.
pub fn optional(field: Str, type: Type = anything) -> Need {
  Need { field, type, is_required: false }
}

pub fn reads(field: Str, type: Type = anything) -> Action { :read(required(field, type)) }

pub fn reads_if_present(field: Str, type: Type = anything) -> Action {
  :read(optional(field, type))
}

// Sets a field, without reading any value that it had.
pub fn adds(field: Str, type: Type) -> Action { :add(field, type) }

// Reads a field as one type, and replaces it with a value of another, or of the same.
pub fn changes(field: Str, from: Type, to: Type) -> Action { :change(required(field, from), to) }

// Like `changes`, but a missing field stays missing.
pub fn changes_if_present(field: Str, from: Type, to: Type) -> Action {
  :change(optional(field, from), to)
}

// Moves a field to a new name, replacing whatever was there.
pub fn renames(from: Str, to: Str) -> Action { :rename(required(from), to) }

// Like `renames`, but if `from` is missing, then `to` is missing afterward too. So the report may
// suggest dropping the old `to`. If your step keeps it, test `from` and rename it in one arm.
pub fn renames_if_present(from: Str, to: Str) -> Action { :rename(optional(from), to) }

// Removes a field if it's there.
pub fn deletes(field: Str) -> Action { :delete(field) }
