# fieldflow
A Stet package that checks a pipeline of record-processing steps before it runs. You declare what each step reads, adds, changes, renames and deletes. It infers the input that the pipeline needs and the output that it guarantees, and finds missing fields, wrong types, wasted work and fields that can be dropped early.

Add it to your program with `stet add PATH/TO/THIS/FOLDER local/fieldflow`.

```stet
import local/fieldflow {
  Pipeline, adds, analyze, arm, branch, int, reads, renames, required, step, text,
}

fn main() {
  orders = Pipeline([
    step("tidy", [renames("mail", "email")]),
    branch("membership", [required("tier", text)], [
      arm("member", [step("reward", [adds("discount", int)])]),
      arm("guest", []),
    ]),
    step("total", [reads("price", int), reads("discount", int), adds("total", int)]),
    step("notify", [reads("mail", text)]),
  ])

  report = analyze(orders, :only([required("total", int)]))
  for fault in report.faults { Console.print("{fault}") }
  for point in report.last_needed["price"] { Console.print("price can go {point}") }
}
```
```text
'total' needs discount, which may be missing: not every arm of 'membership' is sure to produce it
'notify' needs mail, which is missing: 'tidy' renamed mail to email
price can go after 'total'
```

`"{report}"` is a summary for people to read. demo/main.stet prints one for a longer pipeline, and you can build it with `stet build demo/main.stet -o tmp/demo`.

## Declaring a pipeline
`step(name, actions)` does its actions in order. If a step that sets fields also saves, sends or filters records, add `has_effects: true`, so that the work which feeds it isn't called wasted. Every step has to declare a read of each field that it saves or sends, or the report may suggest dropping that field first.

| Action | What the step does |
|-|-|
| `reads(field, type)` | Needs the field. Leave out the type to accept any. |
| `adds(field, type)` | Sets the field, without reading any old value. |
| `changes(field, from, to)` | Needs the field as one type, and replaces it with a value of another, or of the same. |
| `renames(from, to)` | Needs `from`, and moves its value to `to`, replacing whatever was there. |
| `deletes(field)` | Removes the field if it's there. |

`reads_if_present`, `changes_if_present` and `renames_if_present` accept a missing field. It stays missing, and after such a rename, `to` is missing too.

**Don't use `renames_if_present` to accept an old name beside a new one.** `renames_if_present("mail", "email")` declares that the email which came in is always replaced or removed. So if you list email among your input's fields, the report suggests dropping it at the start. If your real step leaves email alone where there's no mail, that drop loses addresses. Declare such a step with a test, and neither field is dropped at the start:
```stet
branch_on("has_mail", "mail", [
  when("no", :absent, []),
  when("yes", :present(anything), [step("tidy", [renames("mail", "email")])]),
]),
```

`branch(name, needs, arms)` reads some fields, and sends the record down exactly one `arm(name, stages)`. Each need is `required(field, type)` or `optional(field, type)`. Branches can nest. Their conditions aren't known, so any record may take any arm.

A type is `bool`, `int`, `float`, `null`, `text`, `anything`, one of your own such as `Type.named("money")`, or a union such as `int.union(text)`.

`Pipeline(stages)` fails with `InvalidPipeline` if two steps or branches share a name, or two arms of one branch do, or if a branch has fewer than two arms, no arm that carries on, or an arm of the wrong sort. For an `if` with no `else`, add an empty arm.

### Tests
`branch_on(name, field, arms)` is a branch that tests one field. A record goes down the first `when(name, takes, stages)` that takes it, and no further if none does. An arm takes a missing field (`:absent`), a value (`:present(type)`) or both (`:optional(type)`).

```stet
branch_on("has_country", "country", [
  when("no", :optional(null), [step("default", [adds("country", text)])]),
  when("yes", :present(anything), []),
]),
step("tax", [reads("country", text)]),
```
Here the input's country is optional, and null or text. The output guarantees it as text.

- A test needs what its arms take between them. Inside an arm and beyond it, the field holds only what could have entered, even after a rename. An output of "anything but null" is given as anything.
- A need beyond an arm that takes anything limits only the kinds that come that way. Accepting a kind that can't reach it doesn't save it from a conflict: past a null check, int conflicts with null or text.
- An arm that names kinds, or takes a missing field, says that you expect such records. If they go on to a need that they don't meet, that's a fault, unless something else keeps them out of the input. Without 'default', 'tax' has two.
- An arm that nothing can enter is listed as never taken. That isn't a fault by itself, and its needs and actions on other fields still count.

**A test tells about its own field alone,** so a fault or an input requirement may still come from a route that no real record takes. If one test of coupon adds discount, and a second test of coupon reads it, then discount "may be missing". Test discount itself the second time.

### Stopping
Add `stops: true` to an `arm` or a `when`, and a record leaves the whole pipeline once that arm's stages have run. The arm's needs count like any others, but it has no bearing on later stages or the output. The request doesn't apply to a stopped record, so a value that the arm sets and doesn't read is wasted. Inside the arm, only the fields that its branch mentions get drops and last points.

If every route to the end goes through an arm that's never taken, and there's no other fault, the report has the one fault `:nothing_comes_out`. It's at a test that stops every record that reaches it, such as a filter on a name that an earlier step changed:
```text
'has_mail' tests mail and stops every record that reaches it: no record can come out
```

## The report
`analyze(pipeline, :only(needs))` asks for just those fields of the output. `:at_least(needs)` asks for those and all the rest, and `analyze(pipeline)` is short for `:at_least([])`.

| Field | What it holds |
|-|-|
| `input`, `output` | Schemas. `shape(field)` is `:present(type)`, `:optional(type)` or `:absent`. A record may have other fields too. |
| `faults` | Each has the `site` where a need may go unmet, the `field`, and a `problem` that names the step or branch behind it: `:missing`, `:maybe_missing`, `:wrong_type`, `:conflict`, `:let_through` (a test expects a kind that the need doesn't accept) or `:not_missing` (a value reaches a test that takes none). Or there's just one, `:nothing_comes_out`, which gives a test and its field. |
| `waste` | Each has a `stage`, the index of its `action` (none for a branch), a `field` and a `reason`: `:unused`, `:feeds_only_waste` or `:already_gone`. `clears` has the fields to delete in a rename's place. Messages count actions from 1. |
| `drops` | For each point, the fields that can be dropped there. A point is `:start`, `:after(step)` or `:entering(branch, arm)`. |
| `last_needed` | For each field that's mentioned or dropped, the last points at which it's needed, including `:end` if it's requested and can come out. Each arm may have its own, and so may each value that the field holds. |
| `never_taken` | The `branch` and `arm` of each test's arm that no input which fits the schema can enter, in the pipeline's order. The summary shows them only if there are some. |

Requiring a field that only some arms produce is a fault. If the input is meant to supply it on the other arms, say so by reading it before the branch.

Waste is about one action, and not its whole step. Keep whatever else the step does, including a read that it has another use for. Replace a wasted rename with the deletes that its item lists, since it removes fields too. A `:feeds_only_waste` value is still read, so take out those reads first, or their step may fail for lack of it. Once they're gone, a new report calls it `:unused`.

### Listing your input's fields
The report can't know about columns that your pipeline never mentions. List your input's fields, and it suggests dropping the dead weight among them at the start.

```stet
pricing = Pipeline([
  step("total", [reads("price", int), reads("count", int), adds("total", int)]),
])

columns: List<Text> = ["notes", "price", "photo", "count", "total"]
report = analyze(pricing, :only([required("total")]), input_fields: columns)
for point, fields in report.drops { Console.print("{point}: {fields.join(", ")}") }
```
```text
at the start: notes, photo, total
after 'total': price, count
```
Nothing mentions notes or photo, and the old total is overwritten before anything reads it.

- Use `:only` to get the whole saving. With `:at_least`, which is the default, you've asked for notes and photo too, so they stay.
- The new drops follow any others at the start, in your list's order, and each is given once.
- The list is only names, compared exactly. It doesn't promise that a record has those fields or no others, so leaving one out is no fault. An empty list is the same as none.

## What's proved
These hold for every pipeline and every route through its branches, tests and stops, with or without a list of input fields, provided that your steps do what you declared. Those about the output speak of the records that come out. The claims are in src/analysis.stet and proved.stet, and src/meaning.stet defines a run.

Several of them cover only the records that fit the input schema. It isn't proved that this schema allows every type that it should, or that any real record takes a route that reaches the end. So even if there are no faults, check that `input` suits your data, and that `never_taken` has no arm that you rely on.

**Schemas**
- If a record fits the input schema and comes out with no fields dropped, it fits the output schema, even if the report has faults.
- The input schema requires a field exactly if, without it, something that's required would be missing on every route. A need doesn't count if its value is always tested or removed first. src/presence.stet defines "missing on every route", supposing that any route may take any arm. That its definition finds every such case is only tested.
- Every guaranteed field comes out even if the input has only the required fields. Their types have to fit the schema only if the pipeline has tests. So a field that only some arms produce isn't guaranteed, unless the input has to supply it for another need, or no record that lacks it comes out.

**Faults**
- If there are none, a record that fits the input schema never reaches a step, a branch or the output with a required field missing, or with a field of the wrong type for what reads it. It also finds an arm at every test.
- If there are none, some route reaches the end without entering a test's arm that's in `never_taken` (src/routes.stet).
- A pipeline that lets out a record which fits its input schema never gets `:nothing_comes_out`.
- That fault is only given if there's no such route, and is then the only one. It names a test and its field. Each arm of that test stops or is never taken, and the test isn't inside such an arm.
- A step that's blamed for a delete, a rename or writing a type does have such an action, and a branch that's blamed for letting records through is a test. That each of the other faults can happen, and blames the right step or branch, is only tested.

**Arms that are never taken**
- A record that fits the input schema never enters an arm in `never_taken`, even if the report has faults.

**Drops and last points**
- It's safe to drop a field at any of its points in `drops` or `last_needed`, other than `:end`. That never alters the requested output, what any step or branch reads, or whether a record comes out, whatever the input and whatever else you drop. Each such point is in your pipeline.
- A field that the pipeline or the request names is needed at `:end` exactly if it's requested and the output schema doesn't call it absent.

**Unmentioned fields**
- A field that no step or branch mentions comes out unchanged, unless you drop it. That's only suggested at the start, and only if you listed it and didn't request it.
- Unless the request names such a field, it isn't in the schemas, and it's only in `last_needed` if it's dropped at the start.

**A list of input fields**
- A list never changes the schemas, the faults, the wasted work or the arms that are never taken.
- A listed field is dropped at the start exactly if the value that it came in with isn't read, renamed or requested on any route. Wasted work counts, and so do arms that are never taken (src/liveness.stet).
- The start is one of a field's last points exactly if the field is dropped there.

**Waste**
- You can leave unset any or all of the values that are called `:unused` or `:feeds_only_waste`, if you delete the fields in `clears` in their place. That alters no requested field, and the same records come out. Nor does it alter what's read by a branch, a step with effects, or a step that adds and changes nothing.
- It isn't proved that no step then fails. The proof (src/trimming.stet) supposes that each step keeps its reads, and carries on if a wasted value is missing or of the wrong type. It also supposes that a step computes each value only from what it has read so far, and a rename isn't such a read.
- An `:unused` or `:feeds_only_waste` item names a step and an action that you declared, and its `field` is the one that this action sets. `:already_gone` items are only tested.

## What's only tested
These are tested on small random pipelines, against a model that follows every route. For each value, only the tests that it has been through rule a route out:

- The input schema lists just the fields that something may read, with no needless limit on a type. It isn't narrowed to hide a record that an arm expects. The output schema allows nothing that can't come out, apart from giving "anything but" as anything, and a field that tests let nothing out of as absent.
- `never_taken` leaves out no arm, and is in the pipeline's order.
- Every fault about a need happens to some record on some route, and blames a step or branch that causes it. A conflict blames the last site that narrowed the type.
- Letting a read or the request accept a kind that can't reach it changes neither the schemas nor where the faults are.
- Some route reaches the test that `:nothing_comes_out` names, without entering an arm that's never taken.
- `drops` and `last_needed` leave out no point, and no drop could come one point sooner.
- A list's drops follow the others at the start, in the list's order. The start comes first among a field's last points, and a list leaves the other drops and last points as they were.
- All wasted values are found, including those that only feed other wasted values. One that only feeds a step's `:already_gone` change isn't. None is called wasted wrongly if a step lists a read after the value that uses it.
- Taking out the `:unused` values alters nothing that any step reads.
- An `:already_gone` item's `field` is the one that its action looks for, and `clears` has only a rename's names.
- `:already_gone` is reported exactly where a step looks for a field that's gone on every route, and that isn't a fault.
- Faults, wasted values, drops and last points come in the pipeline's order, and none is listed twice.

Examples test the functions that build declarations, the refusal of invalid pipelines, and the messages.

`analyze` isn't proved never to panic, and a few of its internal assumptions are checked at run time. Nesting has no limit of its own, so a million nested branches run out of stack.

## Cost
test/large.stet tries 100,000 steps, 100,000 branches in a row, 1,000 arms and 1,000 nested branches, each of which takes about a second or less. It tries the same sizes with tests and stops, where a row takes about twice as long, since tests need a second pass. A list adds time in step with its length, and 100,000 steps with 400,000 listed names take under a second.

Time and memory can grow with the square of the nesting depth, with a branch's arms times its fields, and with a field's different sources times the stages and arms that use it. So twice the sources and twice the uses are about four times the work, which test/growth.sh checks. The time can grow five or six times once a report needs hundreds of megabytes.

| One field has | Time | Memory |
|-|-|-|
| 2,000 sources and 2,000 readers | 2 s | 1 GB |
| 600 sources and 600 filters, each for its own kind | 1.5 s | 0.3 GB |
| 1,000 sources and a test of 1,000 arms | 1.5 s | 0.3 GB |
| 2,000 tests that each expect a kind and carry on, which count as sources, and 2,000 readers | 5 s | 0.7 GB |

Two things cost more than that:
- A wide union multiplies the time by its width.
- Once tests have singled out many kinds of a field, a typed need or an ordinary branch that uses it may compare all those kinds for each source. Doubling all three then takes up to eight times as long. After the 600 sources and filters above, 600 readers add under a second, and 600 more filters that can each be skipped add about 5 s.
