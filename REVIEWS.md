# Reviews
## 2027-01-08, at 7b335ff
I read the passes and the terms of the claims, and called the package from programs of my own:
- README.md's two runnable examples, and about 30 pipelines by hand: needs that meet past a test, filters, defaults, stops, an empty pipeline, empty and look-alike names, and each gap that the notes name.
- 300,000 random pipelines with up to 12 branches, and with nullable types, which the project's own samples lack. None panicked. A list only added drops and last points at the start, in its order. Reversing an ordinary branch's arms never gave a clean pipeline a fault or other schemas.
- 100,000 listed names, with 100,000 renames in one step, steps in one arm or faulty steps (each about 0.3 s). A test with 5,000 arms (0.6 s), 30,000 nested branches (13 s), and pairs of wide stages.

I found two bugs.

### Bug 1: a null check hides a type conflict if the later need accepts null
```stet
analyze(
  Pipeline([
    branch_on("t", "x", [
      when("no", :optional(null), [], stops: true),
      when("yes", :present(anything), []),
    ]),
    step("a", [reads("x", int)]),
    step("b", [reads("x", text.union(null))]),
  ]),
  :only([required("x")]),
)
```
**The right answer** is a conflict at 'b', with the input's x optional, and int or null. Every record that passes the check fails at 'a' or 'b'. NOTES.md says that if two needs ask for types with nothing in common, the later one is at fault, even "past a null check". The last ticket settled that, against "an input that can only be null, with no fault".

**The program** gives `Faults: none`, the input `x: null (optional)` and the output `x: absent`. It lists 'yes' as never taken, so the pipeline passes as faultless though no record can come out of it.

The conflict is reported if the test is removed, if 'a' and 'b' are swapped, or if 'b' reads plain text. It's also missed:
- if the second need is the request, `required("x", text.union(null))`.
- if 'no' adds a default and carries on, and both reads are inside 'yes'.
- without nulls, if one arm takes text, and the next takes anything and reads x as int and then as text.

### Bug 2: time and memory are cubic if a field with many sources meets many filters
One ordinary branch has n arms, and arm i has a step with `renames("f{i}", "id")`. Then come n of these in a row, and the request is `:only([required("id")])`.
```stet
branch_on("t{i}", "id", [
  when("yes", :present(Type.named("k{i}")), [], stops: true),
  when("no", :present(anything), []),
])
```
**The right cost** is a few seconds at most. README.md says that it goes by sources times uses, with each tested kind counted as a source, and that 2,000 of each take about 5 s and 2 GB. By that count, n = 600 is 1,200 sources and 600 uses. Either half by itself takes under 0.1 s.

**The program,** built with `stet build`, took:

| n | Time | Memory |
|-|-|-|
| 100 | 0.1 s | 46 MB |
| 200 | 1.3 s | 0.3 GB |
| 400 | 14 s | 2.3 GB |
| 600 | 59 s | 7.7 GB |

With one test of n arms, each for its own kind, in place of the filters, the time is cubic too: 2.7 s for 500 and 22 s for 1,000. Only a generated pipeline is likely to be this wide, so this matters much less than bug 1.

### For the owner to decide
Each of these is as README.md or NOTES.md says, and some were settled in a ticket. I tried them, and they could still hurt a user.

1. **Should it be a fault if no record can come out?** Rename x to y, then run the null check above on x, and require x of the output. Every record stops, and there's no fault, only waste and an arm that's never taken. It's the late failure after a rename that SPEC.md describes, and a caller that checks just `faults` passes it. If a step changes x to float and a filter keeps only int, there isn't even waste.
2. **Should a forgotten default stay a fault if some records skip the test?** A test lets a missing or null x through to a step that reads it as int, which gives two faults. Put the test in one arm of an ordinary branch whose other arm is empty, and both go. The input then requires x as int.
3. **Should a fallback's field be required of every record?** With "if email is missing, rename mail to email", the input requires mail, with no fault. A user who validates by that schema rejects good records that have only email. Even an arm that's listed as never taken makes its fields required.
4. **Should a step be able to say that it saves the whole record?** If a dead-letter step has `has_effects: true` and declares no reads, the error field that's set for it is called unused. With `:only`, the listed columns that it would save are dropped at the start. To keep them, the user has to declare a read of every column.

## 2027-01-08, second review, at 6c81c89
The code is as it was for the first review, so its two bugs still stand. I added the package to a program of my own with `stet add`, and tried what that review didn't:
- 300,000 random pipelines, each rewritten in ways that shouldn't matter, such as splitting a step or an arm, putting a step on both arms of a branch, renaming a field away and back, reading the inferred schema first, or making the suggested drops as deletes. One rewrite found the bug below.
- 500,000 pipelines of one field and five kinds, against a plain interpreter of my own. No fault was missed, and the input ruled out nothing needlessly. The only differences were in pipelines with an arm that's never taken. The ones that I read came from a value that's set or removed where no record goes, which still counts, as README.md says.
- 500,000 pipelines with hand-built needs that set `must_be_missing`. None panicked.
- 13 large shapes at two sizes each, such as chains of fallbacks, migrations, state machines and 100,000 steps inside 200 branches. The slowest took 2.6 s. Four tasks that analyzed one pipeline got the same report.
- About 20 pipelines by hand, including names that look like the summary's own text.

I found one bug, and it's a small one.

### Bug 3: a default in an arm that's never taken causes a fault beyond that arm
```stet
analyze(Pipeline([
  step("check", [reads_if_present("x", text)]),
  branch("source", [], [
    arm("web", [
      branch_on("t", "x", [
        when("missing", :absent, [], stops: true),
        when("null", :present(null), [step("default", [adds("x", text)])]),
        when("value", :present(anything), []),
      ]),
    ]),
    arm("batch", []),
  ]),
  step("use", [reads("x", text)]),
]))
```
**The right answer** is the one that it gives without 'default': no faults, and x as required text in the input and the output. 'check' rules out null, so arm 'null' is never taken. NOTES.md says that what such an arm does to the tested field "counts only within that arm", and the last ticket settled that.

**The program** does list 'null' as never taken. But it makes x optional in both schemas, and gives the fault `'use' needs x, which may be missing: not every arm of 'source' is sure to produce it`. The only step that produces x is one that the same report says never runs.

This errs on the safe side, since the fault is true of the schema that's given. README.md's proved rule for required fields supposes that any route may take any arm, and so gives the program's answer. The two rules can't both hold here, and the owner may prefer to change the note.

### For the owner to decide
These follow the first review's four. Each is allowed by README.md, and could still hurt a user.

5. **Should there be a rename that keeps `to` if `from` is missing?** To accept an old column name, a user would write `renames_if_present("mail", "email")`. That's declared to remove email from a record with no mail. So if both are listed, the report suggests dropping email at the start, even with the whole record requested. If the real step leaves email alone, as most would, that drop loses every address that already had the new name. Testing email first runs into question 3, unless that rename is `renames_if_present` too.
6. **Should the report warn if an optional requested field can never come out?** Rename mail to email, and request `:at_least([optional("mail", text)])`. There's no fault and no waste, and the only sign is `mail: absent` in the output. A step that looked for mail would get an `:already_gone` item.
7. **Is work wasted if it only chooses between wasted arms?** 'score' reads history and adds score, a branch reads score, and each arm only adds tier, which isn't requested. Both adds of tier are called unused, but score isn't, since whatever a branch reads counts as useful. So the costly step stays, though README.md says that values which only feed other wasted values are found.
