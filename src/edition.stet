// An edition is the whole bulletin in one language.
import ./bulletin { Sentence }

pub fn is_complete(sentences: [Sentence]) -> Bool {
  claim result
    == (sentences.size > 0 and (every each_one in sentences { each_one.outcome is :translated(_) }))

  not sentences.is_empty() and sentences.all(sentence => sentence.outcome is :translated(_))
}

spec fn printed(sentence: Sentence, target: Int) -> [u8] {
  :translated(version) = sentence.outcome else return []
  translation = version.translations.get(target) else return []
  sentence.separator.bytes + translation.bytes
}

// `target` is a position in each sentence's translations.
pub fn write(sentences: [Sentence], target: Int) -> Text {
  proved require every sentence in sentences { sentence.outcome is :translated(_) }

  // It has each sentence's translation, in order, and nothing else.
  claim result.bytes == sentences.flat_map(sentence => printed(sentence, target))

  var text = ""
  for sentence in sentences {
    :translated(version) = sentence.outcome else panic("callers prove that it's translated")
    text.add(sentence.separator)
    text.add(version.translations[target])
  }

  text
}
