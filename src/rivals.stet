// A rival is a reading that costs little more than the best one. What they disagree on is in doubt.
import ./disputes { Dispute }
import ./moves { Move, Pairing }
import ./quote { Span }
import ./template { Template }
import ./visits { Visit }

pub fn disputes(pairing: Pairing, values: [Visit], rivals: [Move]) -> List<Dispute> {
  var all = other_values(pairing.template, values, rivals)

  // A rival may also make something else of a value's own tokens.
  var is_contested = List.filled(pairing.form.tokens.size, false)
  for rival in rivals { is_contested[rival.from.token..rival.to.token].fill(true) }
  for at, value in values {
    if is_contested[value.span.first..value.span.end].has(true) {
      all.push(Dispute { visit: at, stretch: value.span })
    }
  }

  all
}

// What the rivals put in each blank. In a repeat, that counts against the nearest row.
fn other_values(template: Template, values: [Visit], rivals: [Move]) -> List<Dispute> {
  var by_step = Map<Size, List<Size>>()
  for index, value in values { by_step.get_or_insert(value.step, []).push(index) }

  var all = List<Dispute>()
  for rival in rivals {
    if rival.action is not :fill | :hold { continue }
    is_inside = template.steps[rival.from.step].role is :inside_blank

    // A blank that has no visit is in a clause that the best reading leaves out.
    indexes =
      by_step.get(if is_inside { rival.from.step - 1 } else { rival.from.step }) else continue
    stretch = Span { first: rival.from.token, end: rival.to.token }
    after = indexes.partition_point(index => values[index].span.end <= stretch.first)
    nearest = indexes[max(after - 1, 0)..].first_items(2)
        .min_by(index => values[index].span.distance_to(stretch))
      else panic("a step that's listed has a visit")

    // Both have no value.
    if rival.action is :hold and values[nearest].span.is_empty() { continue }
    all.push(Dispute { visit: nearest, stretch })
  }

  all
}
