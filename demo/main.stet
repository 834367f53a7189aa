// Checks a pipeline that turns orders into invoices. It has two faults and some wasted work.
import fieldflow {
  Pipeline, Type, adds, analyze, arm, branch, changes, deletes, int, reads, renames, required, step,
  text,
}

const money = Type.named("money")

fn main() {
  invoicing = Pipeline([
    step("parse", [changes("amount", text, money), renames("mail", "email")]),
    step("locate", [reads("ip", text), adds("country", text)]),
    step("pick language", [reads("country", text), adds("language", text)]),
    branch(
      "membership",
      [required("tier", text)],
      [
        arm("member", [step("reward", [reads("points", int), adds("discount", money)])]),
        arm("guest", []),
      ],
    ),
    step("total", [reads("amount", money), reads("discount", money), adds("total", money)]),
    step("send receipt", [reads("mail", text), reads("total", money)]),
    step("scrub", [deletes("raw_request")]),
  ])

  report = analyze(invoicing, :only([required("email", text), required("total", money)]))
  Console.print("{report}")
}
