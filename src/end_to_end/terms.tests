// Terms that run together, or one after another.
import server/scenarios
import ./expecting { expect_refusal, expect_report }

with scenarios

test "a \"then\" after two \"term\" lines is refused" {
  case = """
    sentencing: 2027-03-01
    offer: Plea
    term Burglary: 3 years
    term Trespass: 1 year
    then Escape: 1 year
    """
  message =
    "line 5: it isn't clear what this \"then\" follows, since \"Burglary\" has no \"then\" of its "
      + "own: use \"with\" for \"Trespass\" if it follows both terms, and otherwise list the terms that "
      + "have a \"then\" first"
  expect_refusal(case, message)
}

test "a \"then\" may follow both terms, the first of them, or each of them" {
  case = """
    sentencing: 2027-03-01
    leftover credit carries over: no
    offer: After both
    term Burglary: 3 years
    with Trespass: 1 year
    then Escape: 1 year
    offer: After one
    term Trespass: 1 year
    then Escape: 1 year
    term Burglary: 3 years
    offer: Two dockets
    term Burglary: 3 years
    then Forgery: 6 months
    term Trespass: 1 year
    then Escape: 1 year
    """
  expect_report(case, "what-then-follows")
}
