# A small catalog that the tests share.
languages: en de fr

sentence trend
  en: The danger {trend} {when}.
  de: Die Gefahr {trend.1} {when} {trend.2}.
  fr: {when} le danger {trend} !

sentence place
  en: Avoid {aspect}-facing slopes {near}.
  de: Meide {aspect}hänge {near}.
  fr: Évitez les pentes {aspect} {near}.

sentence size
  en: {they} large.
  de: {they} gross.
  fr: {they} de grande taille.

sentence heading
  en: The danger
  de: Die Gefahr
  fr: Le danger

choice trend
  - en: rises {pace}
    de: steigt | {pace} an
    fr: augmente {pace}
  - en: eases
    de: nimmt | ab
    fr: diminue
  - en: grows
    de: nimmt | zu
    fr: croît

choice pace
  - en: {}
    de: {}
    fr: {}
  - en: quickly
    de: rasch
    fr: vite

choice when
  - en: {}
    de: {}
    fr: {}
  - en: today
    de: heute
    fr: aujourd'hui

choice aspect
  - en: north
    de: Nord
    fr: nord
  - en: northeast
    de: Nordost
    fr: nord-est

choice near
  - en: {}
    de: {}
    fr: {}
  - en: near St. Moritz
    de: bei St. Moritz
    fr: vers St-Moritz
  - en: , please
    de: , bitte
    fr: , s'il vous plaît

choice they
  - en: they are
    de: sie sind
    fr: elles sont
  - en: they are
    de: sie sind
    fr: ils sont
