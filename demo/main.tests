import system { FakeStdout }

const basket: Str = embed "basket.feature"

test "a case is listed under its row, with the line of each step" {
  var stdout = FakeStdout.new()
  with Console = edit stdout { print_case("basket.feature", gherkin.parse(basket)[2]) }
  expect stdout.out.utf8_lossy().lines() == [
    "basket.feature:26: Buying 3 jam @shop @pricing",
    "  given these prices (line 5)",
    "    | item | cents |",
    "    | tea | 250 |",
    "    | jam | 400 |",
    "  when I add 3 jam (line 19)",
    "  when I check out (line 20)",
    "  then I pay 1200 cents (line 21)",
  ]
}
