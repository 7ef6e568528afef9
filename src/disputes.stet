// What every rule in doubts.stet returns.
import ./quote { Span }

// The value of the visit with this index is in doubt, and could have the tokens in `stretch`.
pub data Dispute { visit: Size, stretch: Span }

// Any of the visits from `first` up to `end` could have the stretch.
pub fn among(first: Size, end: Size, stretch: Span) -> List<Dispute> {
  List.filled_by(end - first, at => Dispute { visit: first + at, stretch })
}
