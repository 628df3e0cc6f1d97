// An edition is the whole bulletin in one language.
import ./bulletin { Sentence }
import ./matcher { Matcher }

pub fn is_complete(sentences: [Sentence]) -> Bool {
  claim result
    == (sentences.size > 0 and (every each_one in sentences { each_one.outcome is :translated(_) }))

  not sentences.is_empty() and sentences.all(sentence => sentence.outcome is :translated(_))
}

pub spec fn printed(sentence: Sentence, target: Int) -> [u8] {
  :translated(version) = sentence.outcome else return []
  translation = version.translations.get(target) else return []
  sentence.separator.bytes + translation.bytes
}

// `target` is a position in each sentence's translations.
fn write(sentences: [Sentence], target: Int) -> Text {
  proved require every sentence in sentences { sentence.outcome is :translated(_) }

  // It has each sentence's translation, in order, and nothing else.
  claim result.bytes == sentences.flat_map(sentence => printed(sentence, target))

  var text = ""
  for sentence in sentences {
    :translated(version) = sentence.outcome else panic("callers prove that it's translated")
    text.add(sentence.separator)
    text.add(version.translations[target])
  }

  text
}

// One edition, under the name of its language.
pub spec fn section(matcher: Matcher, sentences: [Sentence], target: Int) -> [u8] {
  name = matcher.catalog.languages.get(matcher.language_of(target)) else return []
  "[".bytes
    + name.bytes
    + "]\n".bytes
    + sentences.flat_map(sentence => printed(sentence, target))
    + "\n".bytes
}

// The one edition that was asked for, or else all of them, with blank lines between.
pub spec fn output(matcher: Matcher, sentences: [Sentence], only: Int?) -> [u8] {
  if only is some(target) {
    return sentences.flat_map(sentence => printed(sentence, target)) + "\n".bytes
  }

  range_list(0, matcher.catalog.languages.size - 1).flat_map(target => {
    (if target > 0 { "\n".bytes } else { [] }) + section(matcher, sentences, target)
  })
}

pub fn write_output(matcher: Matcher, sentences: [Sentence], only: Int?) -> Text {
  proved require every sentence in sentences { sentence.outcome is :translated(_) }
  claim result.bytes == output(matcher, sentences, only)

  if only is some(target) { return "{write(sentences, target)}\n" }

  var text = ""
  for target, language in matcher.targets() {
    if target > 0 { text.add("\n") }
    text.add("[{matcher.catalog.languages[language]}]\n{write(sentences, target)}\n")
  }

  text
}
