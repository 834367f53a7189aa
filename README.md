# fieldflow
A long pipeline of record-processing steps tends to fail late, because an earlier step renamed or removed a field. This Stet package finds that before the pipeline runs. You declare what each step reads, adds, changes, renames and deletes. The package infers the input that the pipeline needs and the output that it guarantees, and it finds missing fields, wrong types, wasted work and fields that can be dropped early.

## Analyzing a pipeline
Add the package to your program with `stet add PATH/TO/THIS/FOLDER local/fieldflow`. Then put this in src/main.stet, and run it with `stet run src/main.stet`.

```stet
import local/fieldflow {
  Pipeline, adds, analyze, arm, branch, int, reads, renames, required, step, text,
}

fn main() {
  orders = Pipeline([
    step("tidy", [renames("mail", "email")]),
    branch("membership", [required("tier", text)], [
      arm("member", [step("reward", [adds("discount", int), adds("badge", text)])]),
      arm("guest", []),
    ]),
    step("total", [reads("price", int), reads("discount", int), adds("total", int)]),
    step("notify", [reads("mail", text)]),
  ])

  report = analyze(orders, :only([required("email", text), required("total", int)]))
  Console.print("{report}")
}
```
```text
Input:
  mail: text
  tier: text
  price: int
  discount: int (optional)
Output:
  mail: absent
  email: text
  tier: text
  discount: int (optional)
  badge: anything (optional)
  price: int
  total: int
Faults:
  'total' needs discount, which may be missing: not every arm of 'membership' is sure to produce it
  'notify' needs mail, which is missing: 'tidy' renamed mail to email
Wasted work:
  action 2 of 'reward' sets badge, which is never used
Can be dropped:
  on entering arm 'member' of 'membership': tier, discount
  after 'reward': badge
  on entering arm 'guest' of 'membership': tier
  after 'total': price, discount
  after 'notify': mail
```

The second argument of `analyze` is your request. `:only(needs)` asks for just those fields of the output, and `:at_least(needs)` asks for those and all the rest. If you leave it out, you ask for the whole record.

## Reading the report
- **Input** is what each record has to bring, and **Output** is what it then has at the end, if you drop nothing. A record may have other fields too.
- **Faults** are the places where such a record may still go wrong, so mend these first. Here a guest gets no discount, and 'notify' uses a name that 'tidy' has changed.
- **Wasted work** makes no difference to what you requested. Here nothing uses badge.
- **Can be dropped** says where each field stops being needed, so that you can stop carrying it.
- **Never taken** appears only if there are arms that no such record can enter.

Your code can read these as the report's `input`, `output`, `faults`, `waste`, `drops` and `never_taken`, whose types are in fieldflow.stet. A schema's `shape(field)` is `:present(type)`, `:optional(type)` or `:absent`. `last_needed` gives the last points at which each field is needed, so `report.last_needed["price"]` is `[:after("total")]` here. Each arm may have its own last point, and so may each value that the field holds.

## Declaring a pipeline
### Steps
`step(name, actions)` does its actions in order. If a step that sets fields also saves, sends or filters records, add `has_effects: true`, so that the work which feeds it isn't called wasted.

| Action | What the step does |
|-|-|
| `reads(field, type)` | It needs the field. Leave out the type to accept any. |
| `adds(field, type)` | It sets the field, without reading any old value. |
| `changes(field, from, to)` | It needs the field as one type, and replaces it with a value of another, or of the same. |
| `renames(from, to)` | It needs `from`, and moves its value to `to`, replacing whatever was there. |
| `deletes(field)` | It removes the field if it's there. |

`reads_if_present`, `changes_if_present` and `renames_if_present` accept a missing field. It stays missing, and after such a rename, `to` is missing too.

Each value has one kind, and a type says which kinds it allows. A type is `bool`, `int`, `float`, `null`, `text`, `anything`, one of your own such as `Type.named("money")`, or a union such as `int.union(text)`.

### Branches
`branch(name, needs, arms)` reads some fields, and sends the record down exactly one `arm(name, stages)`. Each need is `required(field, type)` or `optional(field, type)`, and each stage is a step or another branch. The condition isn't known, so any record may take any arm. For an `if` with no `else`, add an empty arm.

`branch_on(name, field, arms)` chooses its arm by what one field holds. This page calls that a *field test*, and keeps "tested" for what the project's own test suite checks. A record goes down the first `when(name, takes, stages)` that takes it, and no further if none does. An arm takes a missing field (`:absent`), a value (`:present(type)`) or both (`:optional(type)`).

```stet
branch_on("has_country", "country", [
  when("no", :optional(null), [step("default", [adds("country", text)])]),
  when("yes", :present(anything), []),
]),
step("tax", [reads("country", text)]),
```
Here the input's country is optional, and null or text. The output guarantees it as text.

Add `stops: true` to an `arm` or a `when`, and a record leaves the whole pipeline once that arm's stages have run.

### Listing your input's fields
The report can't know about columns that your pipeline never mentions. Pass `input_fields: ["notes", "price"]` to `analyze` in the first example, and it also suggests dropping notes at the start. Use `:only` to get that saving, since any other request asks for notes too.

## How to avoid losing data
The report only knows what you declared, so check these before you act on it.

**Declare a read of every field that a step saves or sends.** Otherwise the report may suggest dropping that field first, even if the step has `has_effects: true`.

**Don't use `renames_if_present` to accept an old name beside a new one.** `renames_if_present("mail", "email")` declares that the email which came in is always replaced or removed. So if you list email among your input's fields, the report suggests dropping it at the start. If your real step leaves email alone where there's no mail, that drop loses addresses. Declare such a step with a field test, and neither field is dropped at the start:
```stet
branch_on("has_mail", "mail", [
  when("no", :absent, []),
  when("yes", :present(anything), [step("tidy", [renames("mail", "email")])]),
]),
```

**Take out only the wasted action, and not its whole step.** Keep whatever else the step does, including a read that it has another use for. Replace a wasted rename with the deletes that its item lists, since it removes fields too. A value that's "only used for other wasted work" is still read, so take out those reads first, or their step may fail for lack of it. Once they're gone, a new report calls it never used.

## What's proved
These hold for every pipeline and every route through it, provided that your steps do what you declared. Those about the output speak of the records that come out. The claims are in src/analysis.stet, under the same headings, and in proved.stet.

Several cover only the records that fit the input schema. It isn't proved that this schema allows every type that it should, or that any real record reaches the end. So even with no faults, check that `input` suits your data, and that `never_taken` has no arm that you rely on.

**Schemas**
- A record that fits the input schema, and has no fields dropped, fits the output schema, even if there are faults.
- The input schema requires a field exactly if, without it, something that's required would be missing on every route. A need doesn't count if its value is always removed or seen by a field test first. src/presence.stet defines this, supposing that any route may take any arm, and it's only tested that the definition finds every case.
- Every guaranteed field comes out even if the input has only the required fields, whose types matter only if there are field tests. So a field that only some arms produce isn't guaranteed, unless the input has to supply it anyway, or no record that lacks it comes out.

**Faults**
- If there are none, a record that fits the input schema never reaches a step, a branch or the output with a required field missing, or a field of the wrong type. It also finds an arm at every field test.
- If there are none, some route reaches the end without entering an arm in `never_taken`.
- The fault that no record can come out is never given if one that fits the input schema can, or if there's such a route. It comes alone, and names a field test whose arms all stop or are never taken, and which isn't inside such an arm.
- A step that's blamed for a delete, a rename or writing a type does have such an action, and a branch that's blamed for letting records through is a field test.

**Arms that are never taken**
- A record that fits the input schema never enters an arm in `never_taken`, even if there are faults.

**Drops and last points**
- Dropping a field at any of its points in `drops` or `last_needed`, other than `:end`, never alters the requested output, what any step or branch reads, or whether a record comes out. That holds whatever the input, and whatever else you drop. Each such point is in your pipeline.
- The start is one of a field's last points exactly if the field is dropped there.
- A field that the pipeline or the request names is needed at `:end` exactly if it's requested and the output schema doesn't call it absent.

**Unmentioned fields**
- A field that no step or branch mentions comes out unchanged, unless you drop it. That's only suggested at the start, and only if you listed it and didn't request it.
- Unless the request names such a field, it isn't in the schemas, and it's only in `last_needed` if it's dropped at the start.

**A list of input fields**
- A list never changes the schemas, the faults, the wasted work or the arms that are never taken.
- A listed field is dropped at the start exactly if the value that it came in with isn't read, renamed or requested on any route. Wasted work counts, and so do arms that are never taken.

**Waste**
- You can leave unset any of the values that are called `:unused` or `:feeds_only_waste`, if you delete the fields in `clears` in their place. The same records come out, with the same requested fields. Branches, steps with effects, and steps that add and change nothing still read the same values.
- It isn't proved that no step then fails. The proof supposes that each step keeps its reads, carries on if a wasted value is missing or of the wrong type, and computes each value only from what it has read so far. A rename isn't such a read.
- Each of those items names a step and an action that you declared, and the field that it sets.

## What's only tested
The test suite tries these on small random pipelines, against a slow model that follows every route. For each value, only the field tests that it has been through rule a route out.

- The input schema lists just the fields that something may read, and limits no type needlessly or to hide a record that an arm expects. The output schema allows nothing that can't come out, except that it gives "anything but" as anything, and "nothing" as absent.
- Every fault about a need happens on some route, and blames a step or branch that causes it. A conflict blames the last site that narrowed the type. Accepting a kind that can't arrive changes neither the schemas nor where the faults are.
- `never_taken` leaves out no arm, and some route that avoids its arms reaches the field test that's blamed for letting nothing out.
- `drops` and `last_needed` leave out no point, and no drop could come one point sooner. A list only adds to them at the start.
- The wasted values are found, with the two exceptions under "Waste" below, and none is called wasted because a step lists a read after the value that uses it. Taking out the `:unused` ones alters nothing that any step reads.
- `:already_gone` is reported, with the right fields, exactly where a step looks for a field that's gone on every route, and that isn't a fault.
- The findings come in the pipeline's order, and none is listed twice.

Examples cover the functions that build declarations, the refusal of invalid pipelines, and the messages. `analyze` isn't proved never to panic, and a few of its internal assumptions are checked at run time.

## The fine print
### Invalid pipelines
`Pipeline(stages)` fails with `InvalidPipeline` if two steps or branches share a name, or two arms of one branch do. It also fails if a branch has fewer than two arms, no arm that carries on, or an arm of the wrong sort.

### Faults
Each fault has a `site`, a `field`, and a `problem` that names the step or branch behind it. If there's no other fault, but every route to the end goes through an arm that's never taken, the problem is `:nothing_comes_out`. A filter on a name that an earlier step changed can cause that.

Requiring a field that only some arms produce is a fault, unless something else already requires it of the input. If the input is meant to supply it on the other arms, say so by reading it before the branch.

A conflict's message gives the type of the input's field, and not all of that may reach the step:
```stet
branch_on("form", "x", [
  when("words", :present(text), []),
  when("rest", :present(anything), [step("a", [reads("x", int)]), step("b", [reads("x", text)])]),
]),
```
```text
'b' needs x as text, but 'a' limits the input's x to int or text
```
The input may be text, but all text goes down the arm 'words'. Whatever goes down 'rest' has to be an int for 'a', so 'b' never gets the text that it needs.

### Field tests
- A field test needs what its arms take between them. Inside an arm and beyond it, the field holds only what could have entered, even after a rename. An output of "anything but null" is given as anything.
- A need beyond an arm that takes anything limits only the kinds that come that way. Accepting a kind that can't reach it doesn't save it from a conflict, so past a null check, int conflicts with null or text.
- An arm that names kinds, or takes a missing field, says that you expect such records. If they go on to a need that they don't meet, that's a fault, unless something else keeps them out of the input. In the example of 'has_country', 'tax' would have two faults without 'default'.
- An arm that nothing can enter is listed as never taken. That isn't a fault by itself, and its needs and actions on other fields still count.
- A field test tells about its own field alone, so a fault or an input requirement may come from a route that no real record takes. If one field test of coupon adds discount, and a second one reads it, then discount "may be missing". Branch on discount itself the second time.

### Arms that stop
A stopping arm's needs count like any others, but it has no bearing on later stages or the output. The request doesn't apply to a stopped record, so a value that the arm sets and doesn't read is wasted. Inside the arm, only the fields that its branch mentions get drops and last points.

### Waste
An item's `reason` is `:unused` if nothing reads the value, `:feeds_only_waste` if only other wasted work does, and `:already_gone` if the stage looks for a field that's never there. Its `action` is an index, or none for a branch, though messages count actions from 1. Its `clears` has the fields to delete in a rename's place.

Not all wasted values are found. Whatever a branch reads counts as useful, even if all the work in its arms is wasted. So if a score only chooses between arms that each add an unused tier, the tiers are called wasted and the score isn't. Nor is a value that only feeds a step's `:already_gone` change.

### A list of input fields
The list is only names, compared exactly. It doesn't promise that a record has those fields or no others, so leaving one out is no fault, and an empty list is the same as none. Its drops follow any others at the start, in your list's order, and each is given once.

### Cost
A pipeline of 100,000 steps, 100,000 branches in a row, 1,000 arms or 1,000 nested branches takes about a second or less. Field tests need a second pass, and about double that. A list adds time in step with its length. Nesting has no limit of its own, so a million nested branches run out of stack.

Time and memory can grow with the square of the nesting depth, with a branch's arms times its fields, and with a field's sources times the stages and arms that use it. A field with 2,000 sources and 2,000 readers takes 2 s and 1 GB, or 5 s if its sources are field tests that each expect a kind. One with 600 sources and 600 filters, each for its own kind, takes 1.5 s and 0.3 GB.

Two things cost more. A wide union multiplies the time by its width. And once field tests have singled out many kinds of a field, each typed need or ordinary branch that uses it may compare all those kinds for each source, so doubling all three takes up to eight times as long.
