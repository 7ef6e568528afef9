# Notes

## Open questions
- The spec doesn't say how templates are marked. This program has its own marks, which README.md
  describes. If the team's templates are already marked another way, they need converting.
- Is `03/04/2026` in March or in April? The program doesn't guess. It marks such a date as unclear
  until it's told the order.
- Is a change of capitals a change of wording? Here it is, since "Services" and "services" can mean
  different things in a contract.

## Rules that must always hold
1. Every value that I'm given is an exact stretch of the form's text.
2. If a field appears twice and the two disagree, I see both, and neither is called certain.
3. If the boundary between two blanks is ambiguous, neither is called certain.
4. No changed wording gets past me: each word of the form is the template's, or is shown to me in a
   value or a change, and each word that the template requires is there or is shown as removed.
5. Wrapping the lines at another width isn't a change of wording.
6. Each form is read by the template that it follows most closely, and I'm told if there's a tie or
   if none fits.
