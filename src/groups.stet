// Divides the counted spans into the groups that are fitted separately.
import printf
import unicode
import ./roster { Span }
import ./span { Stay }

pub data Group { title: Text, stays: List<Stay> }

pub fn all_together(spans: [Span]) -> Group {
  claim result.stays == spans.map(span => span.stay)

  Group { title: "All plans", stays: spans.map(span => span.stay) }
}

fn plan_title(plan: Str) -> Text {
  if plan.is_empty() { "No plan" } else { "Plan {printf.replace_control_chars(plan)}" }
}

// Names that differ only in case are one plan. Plans come in the order in which they first appear.
pub fn by_plan(spans: [Span]) -> List<Group> {
  // Between them, the plans have exactly as many stays as were counted.
  claim result.sum(group => group.stays.size) == spans.size

  var groups = List<Group>(), positions = Map<Text, Size>()
  for span in spans {
    at = positions.get_or_insert(unicode.name_key(span.plan), groups.size)
    if at == groups.size {
      groups.push(Group { title: plan_title(span.plan), stays: [] })
    }

    groups[at].stays.push(span.stay)
  }

  groups
}
