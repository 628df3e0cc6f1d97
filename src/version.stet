// A version is one way to understand some typed text, together with its translations.
import ./catalog { Catalog, Language }
import ./letters { without_spaces }
import ./reading { Reading }

// It has a reading for each catalog sentence that the text is made of, and a translation for each
// language but the source.
pub data Version { readings: List<Reading>, translations: List<Text> }

// Apart from spaces and line breaks, `text` is what `translate` makes of each reading in turn.
pub spec fn is_translation(
  text: Str,
  readings: [Reading],
  catalog: Catalog,
  language: Language,
) -> Bool {
  without_spaces(text.bytes)
    == readings.flat_map(each_one => without_spaces(each_one.translate(catalog, language).bytes))
}

pub spec fn Version.joins(self, first: Version, separator: Str, second: Version) -> Bool {
  @readings == first.readings + second.readings
    and @translations.size == first.translations.size
    and @translations.size <= second.translations.size
    and (every target, text in @translations {
      text.bytes
        == first.translations[target].bytes + separator.bytes + second.translations[target].bytes
    })
}

pub fn Version.followed_by(self, separator: Str, next: Version) -> Version {
  claim result.joins(self, separator, next)

  Version {
    readings: @readings + next.readings,
    translations: List.filled_by(@translations.size, target => {
      "{@translations[target]}{separator}{next.translations[target]}"
    }),
  }
}

pub spec fn has_alike(versions: [Version], given: Version) -> Bool {
  any kept in versions { kept.translations == given.translations }
}

// Keeps the first of the versions that translate alike.
pub fn distinct(versions: [Version]) -> List<Version> {
  // No translation is lost, and none is repeated or made up.
  claim every given in versions { has_alike(result, given) }

  claim every i in 0..result.size {
    every j in 0..i { result[i].translations != result[j].translations }
  }

  claim every kept in result { versions.has(kept) }

  var kept = List<Version>(), seen = Set<List<Text>>()
  for version in versions {
    if seen.add(version.translations) { kept.push(version) }
  }

  kept
}

test "versions that differ in any one language are all kept" {
  a = Version { readings: [], translations: ["x", "y"] }
  b = Version { readings: [], translations: ["x", "z"] }
  expect distinct([a, b, a, b]) == [a, b]
  expect a.followed_by("\n", b).translations == ["x\nx", "y\nz"]
}
