// Tests that a line with a label doesn't pass for a row of a repeat.
import server/scenarios { CommandResult }
import ./main { expect_report }

test "a second total isn't a certain row" with scenarios {
  marked = `
    ORDER FORM

    Product    Price
    {{repeat items}}
    {{product}}    {{price: money}}
    {{end}}
    Total: {{total: money}}

    The Master Agreement governs this order.
    `
  source = """
    ORDER FORM

    Product    Price
    Pro        $500
    Total: $900
    Total: $500

    The Master Agreement governs this order.
    """
  stdout = """
    a.txt: follows t.txt, but needs review
      items[1].product  certain    line 4  "Pro"
      items[1].price    certain    line 4  "$500"
      items[2].product  ambiguous  line 5  somewhere in "Total:"
      items[2].price    ambiguous  line 5  somewhere in "$900"
      total             certain    line 6  "$500"

    """
  expect_report(marked, [source], CommandResult { exit_code: 1, stdout })
}
