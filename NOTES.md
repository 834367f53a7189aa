# Notes
## Open questions about the spec
- Should it be a fault if tests keep from a need every kind that it accepts, and nothing else limits the field? Say that one arm takes text, and the next takes anything and reads the field as text. There's no second need to conflict with, so the input is narrowed to text, and that arm is listed as never taken, with no fault.

## Rules that must always hold
Those about the output speak of the records that come out.

1. A field that the output schema guarantees is there, with the stated type, whichever branches my record takes. One that's produced on only some branches is never guaranteed. An arm that stops doesn't count, and nor does one whose test found the field there.
2. A field that no step mentions comes out as it went in, unless I drop it. That's only suggested at the start, for a field that I listed as part of my input and didn't request.
3. Dropping fields at the suggested points never alters the output that I requested, or what any step reads.
4. If there are no faults, a record that fits the input schema never reaches a step, or the output, with a field missing or of the wrong type.
5. The input schema asks for nothing needless, and each fault names a step where some record really goes wrong. But a test tells about its own field alone, so either may come from a route that no real record takes.
6. Work that my requested output depends on is never called wasted. If it depends on a wasted rename removing a field, the report says which deletes to put in its place.
7. If there are no faults, a record that fits the input schema finds an arm at every test, and never one that's listed as never taken.
8. Listing my input's fields never changes the schemas, the faults, the wasted work or the arms that are never taken.
9. If there are no faults, some route reaches the end without entering an arm that's listed as never taken.
10. A pipeline that lets out a record which fits its input schema never gets the fault that no record can come out.

## Other rules
- Fields are flat, and their names are compared exactly. "user.id" has nothing to do with "user".
- Kinds are just names, so an int doesn't fit a float. A null is a kind like any other, and isn't a missing field.
- The input may hold fields that its schema doesn't list, of any type. So a field that only some arms add comes out as optional and of any type, unless a step or the request says what type it must have. That goes for one that only a stopping arm adds, too.
- Requiring a field that only some arms produce is a fault, unless something else already requires it of the input. An arm produces it even if a test then turns that value away.
- A fallback's field is required of every record. If an arm for a missing email renames mail to email, the input requires mail.
- If a test's arms take only a missing field, the input schema calls that field absent. If something else requires or writes it, the test is at fault.
- If some records skip a test, and reach the same need as those that its arm expects, that need may narrow the input. The arm may then be listed as never taken, with no fault.
- What an arm that's never taken leaves in the tested field doesn't reach beyond that arm. But if it sets that field, it still counts as an arm that produces it. So a default that never runs can leave the field optional in both schemas, and make it a fault to require it. A field of the input that it renames to the tested one still has to suit the later needs.
- If tests let nothing that a field can hold reach the end, the output schema calls it absent, and requiring it is no fault by itself.
- The fault that no record can come out is at the first stage that blocks every route. If that's a branch whose records all stop further in, it's in the first arm that may be taken and doesn't itself stop.
- When two needs ask a field of the input for types with nothing in common, the schema keeps the earlier type, and the later need is at fault. That's so even if both are optional, on different arms, or past a null check. The request is a need too.
- A kind that tests keep from reaching a need doesn't count as one in common. It does count if an arm that expects it carries on to the need, or if a value that was tested arrives there written as that kind. An untested value from a step or another field doesn't make it count.
- If tests keep from a need every kind that it accepts, it's at fault, and conflicts with whatever else limits that field of the input, even later. If nothing does, the input is narrowed so that its values don't go that way.
- When several steps could cause the same fault, it names one of them. Of the tests on one route that expect a record, it names the last. A missing field is a fault at every site that requires it, once however many of a step's actions do.
- The schemas describe the pipeline as declared, before any drops.
- Wasted work still needs its fields, so they stay in the input schema and aren't dropped until it has run. A rename needs its field too.
- Looking for a field is futile if it's missing on every route, whether a step removed it or a test found it so. If the request asks for such a field as optional, that's neither waste nor a fault, and the output schema calls it absent.
- A step that adds and changes nothing is taken for a check, so its reads are useful. If any value that a step computes and leaves is useful, all its reads are. A value that it only renames, or goes on to delete, doesn't count. What a rename moves is only as useful as its new name, unless the step has effects.
- Whatever a branch reads is useful, even if all the work in its arms is wasted.
- A drop is about a field's current value, so it may come just before a step that sets the field again. It may also name a field that isn't there, and then does nothing.
- A field is only suggested for dropping at the start if nothing needs the value that it came in with, and either a step deletes it or I listed it. Those that would be suggested with no list come first, and the rest follow in the list's order, each once. The start is then the first of that field's last points.
- My list is only names. It doesn't promise that a record has those fields or no others, and an empty one is the same as none.
- A request for the whole record needs the listed fields that nothing mentions, so they get no drop and no last point. Otherwise they follow the mentioned fields in `last_needed`, in the list's order.
