# A starting point for an avalanche service. No translator has approved these wordings.
languages: en de fr it

sentence danger_heading
  en: Avalanche danger
  de: Lawinengefahr
  fr: Danger d'avalanche
  it: Pericolo di valanghe

sentence outlook_heading
  en: Outlook
  de: Tendenz
  fr: Tendance
  it: Tendenza

sentence level
  en: {regions} the avalanche danger is {level}.
  de: {regions} ist die Lawinengefahr {level}.
  fr: {regions} le danger d'avalanche est {level}.
  it: {regions} il pericolo di valanghe è {level}.

sentence possible
  en: {avalanches} are {likelihood} {terrain} {elevation}.
  de: {avalanches} sind {terrain} {elevation} {likelihood}.
  fr: {avalanches} sont {likelihood} {terrain} {elevation}.
  it: {terrain} {elevation} sono {likelihood} {avalanches}.

sentence new_snow
  en: Expect {depth#low} to {depth#high} cm of new snow.
  de: Es fallen {depth#low} bis {depth#high} cm Neuschnee.
  fr: {depth#low} à {depth#high} cm de neige fraîche sont attendus.
  it: Sono previsti da {depth#low} a {depth#high} cm di neve fresca.
  where depth#low < depth#high

sentence trend
  en: The danger will {trend} {when}.
  de: Die Gefahr {trend.1} {when} {trend.2}.
  fr: Le danger va {trend} {when}.
  it: {when} il pericolo {trend}.

sentence triggering
  en: {they} can be triggered by {trigger}.
  de: {they} können {trigger} ausgelöst werden.
  fr: {they.1} peuvent être {they.2} par {trigger}.
  it: {they.1} possono essere {they.2} {trigger}.

# A label lets one pattern make the same choice twice.
choice regions
  - en: {region}
    de: {region}
    fr: {region}
    it: {region}
  - en: {region#first} and {region#second}
    de: {region#first} und {region#second}
    fr: {region#first} et {region#second}
    it: {region#first} e {region#second}

choice region
  - en: in Valais
    de: im Wallis
    fr: en Valais
    it: nel Vallese
  - en: in Ticino
    de: im Tessin
    fr: au Tessin
    it: in Ticino
  - en: around St. Moritz
    de: rund um St. Moritz
    fr: autour de Saint-Moritz
    it: attorno a St. Moritz

choice level
  - en: low
    de: gering
    fr: faible
    it: debole
  - en: moderate
    de: mässig
    fr: limité
    it: moderato
  - en: considerable
    de: erheblich
    fr: marqué
    it: marcato
  - en: high
    de: gross
    fr: fort
    it: forte
  - en: very high
    de: sehr gross
    fr: très fort
    it: molto forte

choice avalanches
  - en: wet avalanches
    de: nasse Lawinen
    fr: des avalanches mouillées
    it: valanghe bagnate
  - en: slab avalanches
    de: Schneebrettlawinen
    fr: des avalanches de plaque
    it: valanghe a lastroni

choice likelihood
  - en: possible
    de: möglich
    fr: possibles
    it: possibili
  - en: to be expected
    de: zu erwarten
    fr: à attendre
    it: previste

choice terrain
  - en: on {steepness} {aspect}-facing slopes
    de: an {steepness} {aspect}hängen
    fr: sur les pentes {steepness} exposées {aspect}
    it: sui pendii {steepness} esposti a {aspect}
  - en: on {steepness} sunny slopes
    de: an {steepness} Sonnenhängen
    fr: sur les pentes {steepness} ensoleillées
    it: sui pendii {steepness} soleggiati
  - en: in gullies and bowls
    de: in Rinnen und Mulden
    fr: dans les couloirs et les cuvettes
    it: nei canaloni e nelle conche

choice steepness
  - en: {}
    de: {}
    fr: {}
    it: {}
  - en: steep
    de: steilen
    fr: raides
    it: ripidi
  - en: very steep
    de: sehr steilen
    fr: très raides
    it: molto ripidi

choice aspect
  - en: north
    de: Nord
    fr: au nord
    it: nord
  - en: east
    de: Ost
    fr: à l'est
    it: est
  - en: south
    de: Süd
    fr: au sud
    it: sud
  - en: west
    de: West
    fr: à l'ouest
    it: ovest

choice elevation
  - en: {}
    de: {}
    fr: {}
    it: {}
  - en: above {height} m
    de: oberhalb von {height} m
    fr: au-dessus de {height} m
    it: al di sopra dei {height} m
  - en: below {height} m
    de: unterhalb von {height} m
    fr: en dessous de {height} m
    it: al di sotto dei {height} m

# Each language shows how it writes 1234.5. The French space is a no-break one.
number height from 400 to 4800 by 100
  en: 1,234.5
  de: 1.234,5
  fr: 1 234,5
  it: 1.234,5

number depth from 5 to 200 by 5
  en: 1,234.5
  de: 1.234,5
  fr: 1 234,5
  it: 1.234,5

# German splits these verbs around the time.
choice trend
  - en: increase {pace}
    de: steigt | {pace} an
    fr: augmenter {pace}
    it: aumenterà {pace}
  - en: decrease {pace}
    de: nimmt | {pace} ab
    fr: diminuer {pace}
    it: diminuirà {pace}

choice pace
  - en: {}
    de: {}
    fr: {}
    it: {}
  - en: slowly
    de: langsam
    fr: lentement
    it: lentamente
  - en: quickly
    de: rasch
    fr: rapidement
    it: rapidamente

choice when
  - en: during the day
    de: im Tagesverlauf
    fr: en cours de journée
    it: nel corso della giornata
  - en: overnight
    de: in der Nacht
    fr: pendant la nuit
    it: durante la notte

# French and Italian have to know the gender of what "they" stands for.
choice they
  - en: they
    de: sie
    fr: elles | déclenchées
    it: esse | provocate
  - en: they
    de: sie
    fr: ils | déclenchés
    it: essi | provocati

choice trigger
  - en: a single skier
    de: von einzelnen Skifahrern
    fr: un seul skieur
    it: da un singolo sciatore
  - en: large loads
    de: durch grosse Zusatzlasten
    fr: de fortes surcharges
    it: da forti sovraccarichi
