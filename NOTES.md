# Notes
A "test" here is a `branch_on`, which README.md calls a field test.

## Rules that must always hold
Those about the output speak of the records that come out.

1. A field that the output schema guarantees is there, with the stated type, whichever branches my record takes. One that's produced on only some branches is never guaranteed. An arm that stops doesn't count, and nor does one whose test found the field there.
2. A field that no step mentions comes out as it went in, unless I drop it. That's only suggested at the start, for a field that I listed as part of my input and didn't request.
3. Dropping fields at the suggested points never alters the output that I requested, or what any step reads.
4. If there are no faults, a record that fits the input schema never reaches a step, or the output, with a field missing or of the wrong type.
5. The input schema asks for nothing needless, and each fault names a step where some record really goes wrong. But a test tells about its own field alone, so either may come from a route that no real record takes.
6. Work that my requested output depends on is never called wasted. If it depends on a wasted rename removing a field, the report says which deletes to put in its place.
7. If there are no faults, a record that fits the input schema finds an arm at every test, and never one that's listed as never taken.
8. Listing my input's fields never changes the schemas, the faults, the wasted work or the arms that are never taken.
9. If there are no faults, some route reaches the end without entering an arm that's listed as never taken.
10. A pipeline that lets out a record which fits its input schema never gets the fault that no record can come out.

## Other rules
### Schemas
- Fields are flat, and their names are compared exactly. "user.id" has nothing to do with "user".
- Kinds are just names, so an int doesn't fit a float. A null is a kind like any other, and isn't a missing field.
- The input may hold fields that its schema doesn't list, of any type. So a field that only some arms add, even just one that stops, comes out as optional and of any type, unless a step or the request says what type it must have.
- A fallback's field is required of every record. If an arm for a missing email renames mail to email, the input requires mail.
- If a test's arms take only a missing field, the input schema calls that field absent. If something else requires or writes it, the test is at fault.
- If some records skip a test, and reach the same need as those that its arm expects, that need may narrow the input. The arm may then be listed as never taken, with no fault.
- If tests let nothing that a field can hold reach the end, the output schema calls it absent, and requiring it is no fault by itself.

### Faults
- An arm that sets a field counts as producing it, even if a test then turns that value away, or the arm is never taken. So a default that never runs can leave the field optional in both schemas, and make it a fault to require it.
- What an arm that's never taken leaves in the tested field doesn't reach beyond that arm. But a field of the input that it renames to the tested one still has to suit the later needs.
- Needs limit the type of an input's field in the pipeline's order, with the request last, even if they're optional or on different arms. A need that accepts none of the kinds that are still allowed and can reach it is in conflict, and the schema keeps the others' limit, even a later one. If nothing else limits the field, there's no fault, and the first such need narrows the input so that its values don't go that way. A kind that a test sends down another arm only reaches the need if that arm carries on to it, or a tested value arrives written as that kind. An untested value from a step or another field doesn't count.
- When several steps could cause the same fault, it names one of them. Of the tests on one route that expect a record, it names the last. A missing field is a fault at every site that requires it, once however many of a step's actions do.
- The fault that no record can come out is at the first stage that blocks every route. If that's a branch whose records all stop further in, it's in the first arm that may be taken and doesn't itself stop.

### Waste
- Wasted work still needs its fields, so they stay in the input schema and aren't dropped until it has run. A rename needs its field too.
- Looking for a field is futile if it's missing on every route, whether a step removed it or a test found it so. If the request asks for such a field as optional, that's neither waste nor a fault, and the output schema calls it absent.
- A step that adds and changes nothing is taken for a check, so its reads are useful. If any value that a step computes and leaves is useful, all its reads are. A value that it only renames, or goes on to delete, doesn't count. What a rename moves is only as useful as its new name, unless the step has effects.

### Drops
- A drop is about a field's current value, so it may come just before a step that sets the field again. It may also name a field that isn't there, and then does nothing.
- A field is only suggested for dropping at the start if nothing needs the value that it came in with, and either a step deletes it or I listed it. In `last_needed`, those that are only listed follow the mentioned fields, in the list's order.
