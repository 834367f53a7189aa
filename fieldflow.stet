// Works out how fields flow through a pipeline of record-processing steps: the input that it needs,
// the output that it guarantees, its faults, its wasted work, and where each field can be dropped.

pub module

import ./src/schema
import ./src/types

pub type Type = types.Type
pub type Shape = schema.Shape
pub type Schema = schema.Schema

// Some common types. Make others with `Type.named("money")`, and combine them with `union`.
pub const anything: Type = Type.anything()
pub const bool: Type = Type.named("bool")
pub const float: Type = Type.named("float")
pub const int: Type = Type.named("int")
pub const text: Type = Type.named("text")
