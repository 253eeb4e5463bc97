// Finds where the blocks lie among the aligned rows.
//
// Counting rows isn't enough, since a lone row may or may not be real, and both readers may have
// lost the same stretch. So this takes the best-scoring path along the whole tape, in steps that
// each cover a block, a row of filler or a stray row.
import ./evidence { Scorer }
import ./layout { Layout }
import ./range { Range }
import ./slots { Slot }

// If two steps score the same, the kind that's listed later is taken.
pub type Kind =
  | block
  | stray   // Rows that are neither a block nor filler, such as a title or the remains of a tear.
  | filler  // Leader, trailer or a gap.

// Another frame for a block.
pub type Rival =
  | close(Range)    // It explains the readings nearly as well.
  | as_good(Range)  // It's just as good among the recovered bytes. Only placing.stet finds these.

pub data Span { kind: Kind, frame: Range, rivals: List<Rival> = [] }

pub data Framing { spans: List<Span>, score: Int }

// Each span starts where the one before it ends, from the first row to the last.
pub spec fn covers(spans: [Span], rows: Int) -> Bool {
  (every at in 0..spans.size { spans[at].frame.start == end_of(spans[..at]) })
    and end_of(spans) == rows
}

pub spec fn end_of(spans: [Span]) -> Int { spans.last()?.frame.end else 0 }

// A block's close rival is another stretch of rows, whose middle is inside the block.
pub spec fn is_rival(rival: Range, start: Int, end: Int) -> Bool {
  (rival.start != start or rival.end != end) and start <= (rival.start + rival.end) / 2 < end
}

pub spec fn overlaps(place: Range, start: Int, end: Int) -> Bool {
  place.start < end and start < place.end
}

pub spec fn has_near_rivals(span: Span) -> Bool {
  every rival in span.rivals {
    if rival is :close(place) { is_rival(place, span.frame.start, span.frame.end) }
  }
}

// Neither the user nor both readers gave it a byte that's neither the leader's nor the gap's.
pub spec fn may_be_filler(slot: Slot, layout: Layout) -> Bool {
  seen = slot.row.first
  (seen != slot.row.second or seen == layout.leader or seen == layout.gap)
    and every pick in slot.choices {
      not slot.is_checked or pick is none or pick == layout.leader or pick == layout.gap
    }
}

pub spec fn hides_no_data(span: Span, tape: [Slot], layout: Layout) -> Bool {
  span.kind != :filler or every at, slot in tape {
    if span.frame.start <= at < span.frame.end { may_be_filler(slot, layout) }
  }
}

// A run of stray rows costs the same whatever its length. That's more than a checksum can score, so
// a chance pass in the middle of junk isn't taken for a block.
const stray_score = -20

// A path that's further than this behind the best so far has probably lost the blocks.
const lost_margin = 19
const rival_margin = 6
const convincing_score = 4
const unreached = -(1 << 60)

// Each position between rows has two nodes: one inside a run of stray rows, and one outside.
fn inside(position: Int) -> Int { 2 * position }
fn outside(position: Int) -> Int { 2 * position + 1 }

data Step { kind: Kind, from: Int, to: Int, score: Int }

fn Step.frame(self) -> Range { Range { start: @from / 2, end: @to / 2 } }

// The steps are in the order of their starts. For each node, there's the best score of a path to it
// and that path's last step.
type Paths { steps: List<Step>, best: List<Int>, last_step: List<Step?> }
  claim every node, last in @last_step {
    if last is some(step) { step.to == node }
  }

// Some path takes this row as filler.
spec fn Paths.has_filler_at(self, at: Int) -> Bool {
  any last in @last_step {
    last is some(step) and step.kind == :filler and step.from / 2 <= at < step.to / 2
  }
}

// Each step of filler covers one row, which may be filler.
spec fn Paths.fills_fairly(self, tape: [Slot], layout: Layout) -> Bool {
  every last in @last_step {
    if last is some(step) and step.kind == :filler {
      step.to / 2 == step.from / 2 + 1
        and tape.get(step.from / 2) is some(slot)
        and may_be_filler(slot, layout)
    }
  }
}

fn Paths.add(edit self, step: Step) {
  score = @best[step.from] + step.score
  loses_tie = @last_step[step.to] is some(other) and Int(step.kind) < Int(other.kind)
  if score > @best[step.to] or (score == @best[step.to] and not loses_tie) {
    @best[step.to] = score
    @last_step[step.to] = step
  }

  @steps.push(step)
}

pub fn find_blocks(tape: [Slot], layout: Layout, max_alternatives: Int) -> Framing {
  claim covers(result.spans, tape.size)
  claim every span in result.spans { has_near_rivals(span) and hides_no_data(span, tape, layout) }

  paths = explore(tape, layout, max_alternatives)
  var spans = paths.best_spans()
  for rival in paths.close_contenders() {
    invariant covers(spans, tape.size) and every span in spans { has_near_rivals(span) }
    invariant every span in spans { hides_no_data(span, tape, layout) }

    middle = rival.middle()
    edit span = spans[spans.partition_point(each => each.frame.end <= middle)]
    if span.kind == :block and span.frame != rival { span.rivals.push_unique(:close(rival)) }
  }

  Framing { spans, score: paths.best[outside(tape.size)] }
}

fn explore(tape: [Slot], layout: Layout, max_alternatives: Int) -> Paths {
  claim result.best.size == outside(tape.size) + 1 and result.fills_fairly(tape, layout)

  scorer = Scorer(tape, layout, max_alternatives)
  nodes = outside(tape.size) + 1
  var paths = Paths {
    steps: [],
    best: List.filled(nodes, unreached),
    last_step: List.filled(nodes, none),
  }

  paths.best[outside(0)] = 0

  inner = between_leaders(tape, layout)
  var peak = 0, convinced_until = 0
  for at, slot in tape {
    invariant paths.fills_fairly(tape, layout)

    // Looking for blocks at every row is slow, so it's done only while the path is lost.
    peak = max(peak, paths.best[outside(at)..].first_items(5).max() else peak)
    is_lost = paths.best[outside(at)] < peak - lost_margin
    if not (is_lost and at < convinced_until) {
      for (frame, score) in scorer.frames_from(at, is_quick: is_lost) {
        paths.add(Step { kind: :block, from: outside(at), to: outside(frame.end), score })
        if not is_lost and score >= convincing_score {
          convinced_until = max(convinced_until, frame.end)
        }
      }
    }

    is_at_an_end = not inner.has(at)
    for filler in [layout.gap, if is_at_an_end { layout.leader } else { none }] {
      score = filler_score(slot, filler) else continue
      paths.add(Step { kind: :filler, from: outside(at), to: outside(at + 1), score })
    }

    paths.add(Step { kind: :stray, from: inside(at), to: inside(at + 1), score: 0 })
    paths.add(Step { kind: :stray, from: outside(at), to: inside(at + 1), score: stray_score })
    paths.add(Step { kind: :stray, from: inside(at + 1), to: outside(at + 1), score: 0 })
  }

  paths
}

// Returns the rows from the first that can't be leader to the last that can't be trailer.
pub fn between_leaders(tape: [Slot], layout: Layout) -> Range {
  Range {
    start: tape.find_where(slot => filler_score(slot, layout.leader) is none) else tape.size,
    end: (tape.find_last_where(slot => filler_score(slot, layout.leader) is none) else -1) + 1,
  }
}

// Returns none if the row can't be this filler. It can if no reader saw it so, provided that they
// didn't agree, and the user didn't find another byte there.
fn filler_score(slot: Slot, filler: u8?) -> Int? {
  if filler is none { return none }
  if slot.choices.has(filler) { return 0 }

  // An absent row is free in a block too. A repeat of data stays with the block that it came from.
  if slot.is_absent() {
    is_repeated_data = slot.row.is_repeat and (slot.row.first else slot.row.second) != filler
    return if is_repeated_data { evidence.misread_filler_score } else { 0 }
  }

  if slot.is_open() { evidence.misread_filler_score } else { none }
}

fn Paths.best_spans(self) -> List<Span> {
  claim covers(result, (@best.size - 1) / 2)
  claim every span in result { span.rivals.is_empty() }
  claim every span in result {
    span.kind != :filler or every at in span.frame.start..span.frame.end { @has_filler_at(at) }
  }

  var spans = List<Span>(), node = @best.size - 1
  while node != outside(0) {
    invariant (spans.last()?.frame.start else (@best.size - 1) / 2) == node / 2
    invariant if spans.size > 0 { spans[0].frame.end == (@best.size - 1) / 2 }
    invariant every at in 1..spans.size { spans[at].frame.end == spans[at - 1].frame.start }
    invariant every span in spans {
      span.kind != :filler or every at in span.frame.start..span.frame.end { @has_filler_at(at) }
    }

    step = @last_step[node] else panic("every node on the best path was reached")
    if step.kind != :block and edit spans.last() is some(later) and later.kind == step.kind {
      later.frame.start = step.frame().start
    } else {
      spans.push(Span { kind: step.kind, frame: step.frame() })
    }

    node = step.from
  }

  spans.reversed()
}

// Returns the blocks of every path that scores nearly as well as the best.
fn Paths.close_contenders(self) -> List<Range> {
  end = @best.size - 1
  var onward = List.filled(@best.size, unreached)
  onward[end] = 0
  for step in reverse @steps {
    onward[step.from] = max(onward[step.from], step.score + onward[step.to])
  }

  @steps.filter_map(step => {
    total = @best[step.from] + step.score + onward[step.to]
    if step.kind == :block and total >= @best[end] - rival_margin { step.frame() } else { none }
  })
}
