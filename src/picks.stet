// The forecaster settles an ambiguous sentence by giving the code of the reading that's meant.
import codec
import sha256
import ./bulletin { Sentence }
import ./version { Version }

pub type Picks { bulletin_digest: Text, pub readonly codes: List<Text> }

pub fn Picks.new(bulletin_text: Str, take codes: List<Text>) -> Picks {
  Picks { bulletin_digest: codec.hex(sha256.sha256(bulletin_text)), codes }
}

// What "they" means depends on the sentences around it. So a code covers the whole bulletin, as
// well as the sentence's position and its translations, and an old one can't settle a new question.
pub fn Picks.code(self, position: Int, version: Version) -> Text {
  digest = sha256.sha256("{@bulletin_digest} {position}\n{version.translations.join("|")}")
  codec.hex(digest[..4])
}

// Returns the version that was picked, if the sentence is ambiguous and just one was.
fn Picks.picked(self, position: Int, sentence: Sentence) -> Version? {
  :ambiguous(versions, _) = sentence.outcome else return none
  [only] = versions.filter(version => @codes.has(@code(position, version))) else return none
  only
}

// An ambiguous sentence is settled if the code of exactly one of its versions was given, and then
// as that version. Nothing else changes.
pub spec fn Picks.settles(self, position: Int, before: Sentence, after: Sentence) -> Bool {
  :ambiguous(versions, _) = before.outcome else return after == before
  if versions.count(version => @codes.has(@code(position, version))) != 1 { return after == before }

  after.outcome is :translated(chosen)
    and after == Sentence { ..before, outcome: after.outcome }
    and versions.has(chosen)
    and @codes.has(@code(position, chosen))
}

pub fn Picks.apply(self, sentences: [Sentence]) -> List<Sentence> {
  claim result.size == sentences.size
  claim every position, sentence in sentences { result[position].text == sentence.text }
  claim every position, sentence in sentences { @settles(position, sentence, result[position]) }

  List.filled_by(sentences.size, position => {
    sentence = sentences[position]
    chosen = @picked(position, sentence) else return sentence
    Sentence { ..sentence, outcome: :translated(chosen) }
  })
}

// Returns the codes that `apply` would have no use for.
pub fn Picks.unused(self, sentences: [Sentence]) -> List<Text> {
  var used = Set<Text>()
  for position, sentence in sentences {
    if @picked(position, sentence) is some(chosen) { _ = used.add(@code(position, chosen)) }
  }

  @codes.filter(code => not used.has(code))
}
