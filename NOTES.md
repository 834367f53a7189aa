# Notes
## Open questions about the spec
- **Some records skip a test, and reach the same need as those that its arm expects. May that need narrow the input?** Yes, for the sake of those that skip it. That counts as "something else" keeping the expected records out, so their arm may be listed as never taken. The alternative is a fault.
- **Past a null check, one step needs the field as int and another as text. Is that a conflict?** Yes, as it is without the check. The alternative is an input that can only be null, with no fault.
- **An arm that's never taken sets or removes the tested field. Does that count?** Only within that arm. Past its end, the field holds nothing from it, since the ticket only counts its actions on other fields. A field of the input that it renames to the tested one still has to suit the later needs. The alternative gives faults that the test itself rules out.

## Rules that must always hold
Those about the output speak of the records that come out.

1. A field that the output schema guarantees is there, with the stated type, whichever branches my record takes. One that's produced on only some branches is never guaranteed. An arm that stops doesn't count, and nor does one whose test found the field there.
2. A field that no step mentions comes out as it went in.
3. Dropping fields at the suggested points never alters the output that I requested, or what any step reads.
4. If there are no faults, a record that fits the input schema never reaches a step, or the output, with a field missing or of the wrong type.
5. The input schema asks for nothing needless, and each fault names a step where some record really goes wrong. But a test tells about its own field alone, so either may come from a route that no real record takes.
6. Work that my requested output depends on is never called wasted. If it depends on a wasted rename removing a field, the report says which deletes to put in its place.
7. If there are no faults, a record that fits the input schema finds an arm at every test, and never one that's listed as never taken.

## Other rules
- Fields are flat, and their names are compared exactly. "user.id" has nothing to do with "user".
- Kinds are just names, so an int doesn't fit a float. A null is a kind like any other, and isn't a missing field.
- The input may hold fields that its schema doesn't list, of any type. So a field that only some arms add comes out as optional and of any type, unless a step or the request says what type it must have. That goes for one that only a stopping arm adds, too.
- Requiring a field that only some arms produce is a fault, unless something else already requires it of the input. An arm produces it even if a test then turns that value away.
- If a test's arms take only a missing field, the input schema calls that field absent. If something else requires or writes it, the test is at fault.
- If tests let nothing that a field can hold reach the end, the output schema calls it absent, and requiring it is no fault.
- When two needs ask a field of the input for types with nothing in common, the schema keeps the earlier type, and the later need is at fault. That's so even if both are optional, or on different arms.
- When several steps could cause the same fault, it names one of them. Of the tests on one route that expect a record, it names the last. A missing field is a fault at every site that requires it, once however many of a step's actions do.
- The schemas describe the pipeline as declared, before any drops.
- Wasted work still needs its fields, so they stay in the input schema and aren't dropped until it has run. A rename needs its field too.
- Looking for a field is futile if it's missing on every route, whether a step removed it or a test found it so.
- A step that adds and changes nothing is taken for a check, so its reads are useful. If any value that a step computes and leaves is useful, all its reads are. A value that it only renames, or goes on to delete, doesn't count. What a rename moves is only as useful as its new name, unless the step has effects.
- A drop is about a field's current value, so it may come just before a step that sets the field again. It may also name a field that isn't there, and then does nothing.
- A field is only suggested for dropping at the start if a step deletes it and nothing reads it first. A field that no step or branch mentions is never suggested.
