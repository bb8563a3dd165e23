// Lays one notice's periods over one another, and finds those that are wiped out.
import ../rules/spans { Span }
import ../rules/timeline { Announcement, Stage }
import ./statement { Statement }

// The later in the list wins, so those that give way come first, each before any that it contains.
pub fn in_layers(statements: [Statement]) -> List<Statement> {
  beneath = statements.filter(it => it.gives_way).sorted_by(it => (it.span.from, -it.span.to))
  beneath + statements.filter(it => not it.gives_way)
}

pub fn announcements(statements: [Statement], issued: Int) -> List<Announcement> {
  in_layers(statements)
    .flat_map(it => it.spans().map(span => Announcement { span, stage: it.stage, issued }))
}

// Takes out each period whose stage never applies because of the others, and returns those.
pub fn remove_wiped_out(edit statements: List<Statement>) -> List<Statement> {
  if statements.size < 2 { return [] }

  // The stage only changes where a period starts or ends, so lay the periods down over those edges.
  announced = announcements(statements, 0)
  edges = Set.of(announced.flat_map(it => [it.span.from, it.span.to])).keys().sorted()
  var stages = List<Stage?>.filled(edges.size, none)
  for it in announced {
    (first, end) = edges_in(it.span, edges)
    stages[first..end].fill(it.stage)
  }

  var wiped_out = List<Statement>()
  for it in replace(edit statements, []) {
    ranges = it.spans().map(span => edges_in(span, edges))
    is_shown = ranges.any(((first, end)) => stages[first..end].has(it.stage))
    if is_shown { statements.push(it) } else { wiped_out.push(it) }
  }

  wiped_out
}

// Returns the range of the sorted edges that lie in the span.
fn edges_in(span: Span, edges: [Int]) -> (Int, Int) {
  (edges.partition_point(it => it < span.from), edges.partition_point(it => it < span.to))
}
