# Notes
## Open questions about the spec
- **A field is added on only some arms of a branch, and is required later. Is that a fault, or a required input?** Asking the input for it would make every run work, but would hide the very mistake that the spec warns of. So it's a fault, unless something else already requires that field of the input.
- **Is a branch's condition known?** No. Any record may take any arm, whatever it did at other branches. So two branches on the same condition can get a fault for a route that no real record takes.
- **May the input hold fields that its schema doesn't list?** Yes, of any type, since they have to pass through. So a field that only some arms add comes out as optional and of any type, unless a step or the request says what type it must have.
- **Is a rename wasted if only its removals matter?** Moving the value is, so it's reported, along with the deletes that have to replace it. The alternative is to say nothing of such a rename.
- **Can a step read the whole record?** No. A step that saves or sends records reads only the fields that it lists, even with `has_effects`, so the others may be dropped before it or called wasted. The alternative is an action that reads every field.

## Rules that must always hold
1. A field that the output schema guarantees is there, with the stated type, whichever branches my record takes. One that's produced on only some branches is never guaranteed.
2. A field that no step mentions comes out as it went in.
3. Dropping fields at the suggested points never alters the output that I requested, or what any step reads.
4. If there are no faults, a record that fits the input schema never reaches a step, or the output, with a field missing or of the wrong type.
5. The input schema asks for nothing needless, and each fault names a step where some record really goes wrong.
6. Work that my requested output depends on is never called wasted. If it depends on a wasted rename removing a field, the report says which deletes to put in its place.

## Other rules
- Fields are flat, and their names are compared exactly. "user.id" has nothing to do with "user".
- Kinds are just names, so an int doesn't fit a float. A null is a kind like any other, and isn't a missing field.
- When two needs ask a field of the input for types with nothing in common, the schema keeps the earlier type, and the later need is at fault. That's so even if both are optional, or on different arms.
- When several steps could cause the same fault, it names one of them. A missing field is a fault at every site that requires it, once however many of a step's actions do.
- The schemas describe the pipeline as declared, before any drops.
- Wasted work still needs its fields, so they stay in the input schema and aren't dropped until it has run. A rename needs its field too.
- A step that adds and changes nothing is taken for a check, so its reads are useful. If any value that a step computes and leaves is useful, all its reads are. A value that it only renames, or goes on to delete, doesn't count. What a rename moves is only as useful as its new name, unless the step has effects.
- A drop is about a field's current value, so it may come just before a step that sets the field again. It may also name a field that isn't there, and then does nothing.
- A field is only suggested for dropping at the start if a step deletes it and nothing reads it first. A field that no step or branch mentions is never suggested.
