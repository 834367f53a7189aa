# Reviews
## 2027-01-08, at 7b335ff
I read the passes and the terms of the claims, and called the package from programs of my own:
- README.md's two runnable examples, and about 30 pipelines by hand: needs that meet past a test, filters, defaults, stops, an empty pipeline, empty and look-alike names, and each gap that the notes name.
- 300,000 random pipelines with up to 12 branches, and with nullable types, which the project's own samples lack. None panicked. A list only added drops and last points at the start, in its order. Reversing an ordinary branch's arms never gave a clean pipeline a fault or other schemas.
- 100,000 listed names, with 100,000 renames in one step, steps in one arm or faulty steps (each about 0.3 s). A test with 5,000 arms (0.6 s), 30,000 nested branches (13 s), and pairs of wide stages.

I found two bugs.

### Bug 1: a null check hides a type conflict if the later need accepts null
```stet
analyze(
  Pipeline([
    branch_on("t", "x", [
      when("no", :optional(null), [], stops: true),
      when("yes", :present(anything), []),
    ]),
    step("a", [reads("x", int)]),
    step("b", [reads("x", text.union(null))]),
  ]),
  :only([required("x")]),
)
```
**The right answer** is a conflict at 'b', with the input's x optional, and int or null. Every record that passes the check fails at 'a' or 'b'. NOTES.md says that if two needs ask for types with nothing in common, the later one is at fault, even "past a null check". The last ticket settled that, against "an input that can only be null, with no fault".

**The program** gives `Faults: none`, the input `x: null (optional)` and the output `x: absent`. It lists 'yes' as never taken, so the pipeline passes as faultless though no record can come out of it.

The conflict is reported if the test is removed, if 'a' and 'b' are swapped, or if 'b' reads plain text. It's also missed:
- if the second need is the request, `required("x", text.union(null))`.
- if 'no' adds a default and carries on, and both reads are inside 'yes'.
- without nulls, if one arm takes text, and the next takes anything and reads x as int and then as text.

### Bug 2: time and memory are cubic if a field with many sources meets many filters
One ordinary branch has n arms, and arm i has a step with `renames("f{i}", "id")`. Then come n of these in a row, and the request is `:only([required("id")])`.
```stet
branch_on("t{i}", "id", [
  when("yes", :present(Type.named("k{i}")), [], stops: true),
  when("no", :present(anything), []),
])
```
**The right cost** is a few seconds at most. README.md says that it goes by sources times uses, with each tested kind counted as a source, and that 2,000 of each take about 5 s and 2 GB. By that count, n = 600 is 1,200 sources and 600 uses. Either half by itself takes under 0.1 s.

**The program,** built with `stet build`, took:

| n | Time | Memory |
|-|-|-|
| 100 | 0.1 s | 46 MB |
| 200 | 1.3 s | 0.3 GB |
| 400 | 14 s | 2.3 GB |
| 600 | 59 s | 7.7 GB |

With one test of n arms, each for its own kind, in place of the filters, the time is cubic too: 2.7 s for 500 and 22 s for 1,000. Only a generated pipeline is likely to be this wide, so this matters much less than bug 1.

### For the owner to decide
Each of these is as README.md or NOTES.md says, and some were settled in a ticket. I tried them, and they could still hurt a user.

1. **Should it be a fault if no record can come out?** Rename x to y, then run the null check above on x, and require x of the output. Every record stops, and there's no fault, only waste and an arm that's never taken. It's the late failure after a rename that SPEC.md describes, and a caller that checks just `faults` passes it. If a step changes x to float and a filter keeps only int, there isn't even waste.
2. **Should a forgotten default stay a fault if some records skip the test?** A test lets a missing or null x through to a step that reads it as int, which gives two faults. Put the test in one arm of an ordinary branch whose other arm is empty, and both go. The input then requires x as int.
3. **Should a fallback's field be required of every record?** With "if email is missing, rename mail to email", the input requires mail, with no fault. A user who validates by that schema rejects good records that have only email. Even an arm that's listed as never taken makes its fields required.
4. **Should a step be able to say that it saves the whole record?** If a dead-letter step has `has_effects: true` and declares no reads, the error field that's set for it is called unused. With `:only`, the listed columns that it would save are dropped at the start. To keep them, the user has to declare a read of every column.
