import ./testing/catalogs { small }

test "a split option's halves go to their own positions, with the choices inside them" {
  catalog = catalog.parse(small(`
    sentence s
      en: the danger {trend} today.
      de: die Gefahr {trend.1} heute {trend.2}.
    choice trend
      - en: rises {pace}
        de: steigt | {pace} an
    choice pace
      - en: quickly
        de: rasch
    `))
  pace = Reading { phrase: catalog.choices[1].options[0], fillers: [] }
  trend = Reading { phrase: catalog.choices[0].options[0], fillers: [:option(Frozen.of(pace))] }
  sentence = Reading { phrase: catalog.sentences[0], fillers: [:option(Frozen.of(trend))] }
  expect sentence.translate(catalog, 0) == "The danger rises quickly today."
  expect sentence.translate(catalog, 1) == "Die Gefahr steigt heute rasch an."
}
