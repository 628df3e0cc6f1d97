# The catalog that the tests of headings, numbers and notes share.
languages: en de fr

# The French space is a no-break one.
number height from 400 to 4800 by 100
  en: 1,234.5
  de: 1.234,5
  fr: 1 234,5

number depth from 5 to 200 by 5
  en: 1,234.5
  de: 1.234,5
  fr: 1 234,5

number degrees from -30 to 10 by 0.1
  en: 1,234.5
  de: 1.234,5
  fr: 1 234,5

sentence title
  en: The danger
  de: Die Gefahr
  fr: Le danger

sentence outlook
  en: Outlook
  de: Tendenz
  fr: Tendance

sentence trend
  en: The danger {trend}.
  de: Die Gefahr {trend}.
  fr: Le danger {trend}.

sentence steep
  en: Avoid steep slopes.
  de: Steile Hänge meiden.
  fr: Évitez les pentes raides.

sentence above
  en: Avoid slopes above {height} m.
  de: Hänge über {height} m meiden.
  fr: Évitez les pentes au-dessus de {height} m.

sentence snow
  en: Expect {depth#low} to {depth#high} cm.
  de: Es fallen {depth#low} bis {depth#high} cm.
  fr: {depth#low} à {depth#high} cm sont attendus.
  where depth#low < depth#high

sentence cold
  en: It is {degrees}°C.
  de: Es hat {degrees} Grad.
  fr: Il fait {degrees} °C.

sentence large
  en: {they} are large.
  de: {they} sind gross.
  fr: {they.1} sont {they.2}.

choice trend
  - en: eases
    de: sinkt
    fr: diminue
  - en: rises
    de: steigt
    fr: augmente

choice they
  - en: they
    de: sie
    fr: elles | grandes
  - en: they
    de: sie
    fr: ils | grands
