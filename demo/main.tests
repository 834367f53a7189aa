import system { FakeLog, FakeStdout }

test "the demo prints its report" {
  var stdout = FakeStdout.new()
  code = with Console = edit stdout, Log = FakeLog.new() { main() }
  expect code == 0
  expect stdout.out.utf8_lossy() == """
    Input:
      amount: text
      mail: text
      ip: text
      tier: text
      points: int
      discount: money (optional)
    Output:
      amount: money
      mail: absent
      email: text
      ip: text
      country: text
      language: text
      tier: text
      points: int
      discount: money (optional)
      total: money
      raw_request: absent
    Faults:
      'total' needs discount, which may be missing: not every arm of 'membership' is sure to produce it
      'send receipt' needs mail, which is missing: 'parse' renamed mail to email
    Wasted work:
      action 2 of 'locate' sets country, which is only used for other wasted work
      action 2 of 'pick language' sets language, which is never used
    Can be dropped:
      at the start: raw_request
      after 'locate': ip
      after 'pick language': country, language
      on entering arm 'member' of 'membership': tier, discount
      after 'reward': points
      on entering arm 'guest' of 'membership': tier, points
      after 'total': amount, discount
      after 'send receipt': mail

    """
}
