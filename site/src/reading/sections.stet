// Takes a notice's text apart into sentences of tokens, each under its heading.
import ./heading { Heading }
import ./lines
import ./tokens
import ./understanding
import ./wording
import ./words/kinds { Token }

// `flaw` says why its wording can't be trusted, even if its tokens can be read.
// `unknown` has the words in it that aren't understood.
pub data Sentence { text: Text, tokens: List<Token>, flaw: Text? = none, unknown: List<Text> = [] }

// The first sentence under a heading is the heading's own, with whatever else that has to say.
pub data Section { heading: Heading? = none, sentences: List<Sentence> = [] }

pub fn split(notice: Str) -> List<Section> {
  var found = List<Section>(), section = Section {}
  for text in lines.sentences(notice) {
    words = tokens.words_of(text)
    parsed = tokens.read(words)
    var rest = copy parsed.tokens, headed = 0, is_heading = false
    while heading.find(text, rest) is some((head, used)) {
      if is_heading and head.is_guess { break }
      if is_heading { section.sentences.push(Sentence { text, tokens: [] }) }
      has_until = parsed.terms.any(it => it.says_until() and headed <= it.at < headed + used)
      is_in_doubt = head.is_in_doubt or has_until
      found.push(replace(edit section, Section { heading: Heading { ..head, is_in_doubt } }))
      headed += used
      rest.remove_range(0, used)
      is_heading = true
      if used == 0 { break }
    }

    flaw = wording.flaw(words, parsed, headed)
    unknown = understanding.unknown_words(parsed, headed)
    section.sentences.push(Sentence { text, tokens: rest, flaw, unknown })
  }

  found + [section]
}
