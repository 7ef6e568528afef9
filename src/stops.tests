// Tests that an abbreviation's period doesn't settle the boundary between two blanks.
import ./helpers { read_middle, statuses }

test "an abbreviation in a title doesn't end the name before it" {
  found = read_middle(`Signed by {{signer}} {{title}}.`, "Signed by Ann Lee Exec. Director.")
  expect statuses(found) == "review: ambiguous ambiguous"
}

test "a passage doesn't take the other part of an abbreviated name" {
  (marked, source) = each(
    (`For {{who}}. {{notes: passage}}`, "For Acme Mfg. Holdings. Ship it."),
    (`So {{notes: passage}}. {{who}} pays.`, "So we ship it. Acme Mfg. Holdings pays."),
  )
  expect statuses(read_middle(marked, source)) == "review: ambiguous ambiguous"
}
