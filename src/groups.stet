// Divides the counted spans into the groups that are fitted separately.
import printf
import unicode
import ./spacing
import ./span { Dates, Span, Stay }

pub data Group { title: Text, spans: List<read Span> }

pub fn Group.stays(self) -> List<Stay> { @spans.map(span => span.stay) }
pub fn Group.dates(self) -> List<Dates> { @spans.map(span => span.dates) }

fn all_together(spans: [read Span]) -> Group {
  claim result.spans == spans

  Group { title: "All plans", spans: spans }
}

fn plan_title(plan: Str) -> Text {
  if plan.is_empty() { "No plan" } else { "Plan {printf.replace_control_chars(plan)}" }
}

// Names that differ only in case, invisible characters or the gaps between words are one plan.
fn plan_key(name: Str) -> Text { unicode.name_key(spacing.visible_words(name)) }

spec fn is_in_plan(span: Span, plan: Str) -> Bool { plan_key(span.plan) == plan_key(plan) }

// Each plan once, as it's first spelled, in the order in which they first appear.
spec fn plans(spans: [read Span]) -> List<Text> {
  last = spans.last() else return []
  earlier = plans(spans[..spans.size - 1])
  if any plan in earlier { is_in_plan(last, plan) } { earlier } else { earlier + [last.plan] }
}

spec fn spans_in_plan(spans: [read Span], plan: Str) -> List<read Span> {
  spans.filter(span => is_in_plan(span, plan))
}

fn by_plan(spans: [read Span]) -> List<Group> {
  // Each plan has one group, under its own name, with its own spans and no others.
  claim result.size == plans(spans).size and every at, plan in plans(spans) {
    result[at].title == plan_title(plan) and result[at].spans == spans_in_plan(spans, plan)
  }

  // No span is left out, and none is in two groups.
  claim every span in spans { plans(spans).count(plan => is_in_plan(span, plan)) == 1 }
  claim result.sum(group => group.spans.size) == spans.size

  var groups = List<Group>(), positions = Map<Text, Size>()
  for done, span in spans {
    spec names = plans(spans[..done])

    invariant groups.size == names.size
    invariant groups.sum(group => group.spans.size) == done
    invariant every at, plan in names { positions.get(plan_key(plan)) == at }
    invariant every key, at in positions { at < names.size and plan_key(names[at]) == key }
    invariant every earlier in spans[..done] { positions.has(plan_key(earlier.plan)) }
    invariant every at, plan in names { groups[at].title == plan_title(plan) }
    invariant every at, plan in names { groups[at].spans == spans_in_plan(spans[..done], plan) }

    at = positions.get_or_insert(plan_key(span.plan), groups.size)
    if at == groups.size {
      groups.push(Group { title: plan_title(span.plan), spans: [] })
    }

    groups[at].spans.push(span)
  }

  groups
}

// With nothing kept there are no plans, and the one empty group says why there's no fit.
pub fn to_fit(kept: [read Span], with_plans: Bool) -> List<Group> {
  claim result.size > 0 and result.sum(group => group.spans.size) == kept.size
  claim if with_plans and kept.size > 0 { result == by_plan(kept) }
  claim if not with_plans { result.size == 1 and result[0].spans == kept }

  if with_plans and not kept.is_empty() { by_plan(kept) } else { [all_together(kept)] }
}
