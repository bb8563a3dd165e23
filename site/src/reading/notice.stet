// Reads a pasted notice as the periods that it announces. A heading, or a sentence that has a stage
// or says when one applies, is either read whole or flagged, and is never passed over.
//
// 1. sections.stet takes the text apart into headings and sentences, with their words as tokens.
// 2. clause.stet works out what a sentence says of each of its stages.
// 3. placing.stet gives each clause a start and an end, going by the Context of what came before.
// 4. pattern.stet repeats those that are daily.
// 5. layers.stet settles which wins where they overlap.
import ../rules/timeline { Announcement }
import ./clause { Unclear }
import ./context { Context }
import ./flags { Unread }
import ./layers
import ./pattern
import ./placing
import ./sections { Section, Sentence }
import ./statement { Statement }
import ./tokens { is_stage }
import ./words/kinds { Token }

pub data Reading { statements: List<Statement> = [], unread: List<Unread> = [] }

pub fn Reading.announcements(self, issued: Int) -> List<Announcement> {
  layers.announcements(@statements, issued)
}

// Words such as "today" and "Monday" count from when the notice was issued.
pub fn read(text: Str, issued: Int) -> Reading {
  var context = Context(issued), unread = List<Unread>()
  all = sections.split(text)
  for at, section in all {
    found = read_section(edit context, section)
    if flags.on_heading(context, section, found, all[at + 1..]) is some(reason) {
      unread.push(Unread { sentence: section.sentences[0].text, reason })
    }

    unread.extend(found)
  }

  for it in layers.remove_wiped_out(edit context.statements) {
    flags.add_wiped_out(edit unread, it)
  }

  Reading { statements: context.statements, unread }
}

// Returns the sentences that it couldn't read.
fn read_section(edit context: Context, section: Section) -> List<Unread> {
  var unread = List<Unread>()
  for at, sentence in section.sentences {
    {
      if at == 0 and section.heading is some(heading) { context.add_heading(heading) }
      read_whole(edit context, sentence)
    } catch e {
      unread.push(Unread { sentence: sentence.text, reason: e.reason })
    }
  }

  unread
}

// Keeps none of a sentence that it can't read.
fn read_whole(edit context: Context, sentence: Sentence) {
  before = copy context
  var flaw = sentence.flaw
  add_periods(edit context, sentence.tokens) catch e { flaw = e.reason }

  // A sentence that names no stage has to be understood only if it repeats a suspension.
  if not sentence.unknown.is_empty()
      and (sentence.tokens.any(is_stage) or suspensions(context) != suspensions(before)) {
    flaw = flags.with_unknown_words(flaw, sentence.unknown)
  }

  if flaw is some(reason) {
    context = before
    context.part_from_last()
    fail Unclear { reason }
  }

  for edit it in context.statements[before.statements.size..] { it.sentence = sentence.text }
}

fn add_periods(edit context: Context, sentence: [Token]) {
  flags.check_stageless(sentence)
  if sentence.has(:daily) { return pattern.add(edit context, sentence) }
  for part in clause.read_all(sentence) { placing.add(edit context, part) }
}

fn suspensions(context: Context) -> List<Statement> {
  context.statements.filter(it => it.stage == 0)
}
