# Notes

## Open questions
- Does a flagged sentence hold back the editions? SPEC.md only says so of an unmatched one. Here it
  does, until the forecaster rewords it or picks a reading, since a guess could be the wrong warning.
- Should a bulletin with an unmatched sentence give partial editions, marked as drafts? Here it gives
  none, so that a draft can't be published by mistake.
- May a choice contain itself, as for a list of any length? Here it may not, so a catalog spells out
  lists of one, two or three places, and so on.

## Rules that must always hold
1. Every word of an edition was approved in the catalog, for that language.
2. No edition is printed while any sentence is unmatched, and a printed one has every sentence, in
   the order that I typed them.
3. If my sentence can be read in two ways that translate differently, I'm told, and the program never
   chooses for me.
4. A sentence is only translated by choices that spell what I typed. Both halves of a split choice
   come from the same option.
5. Any sentence that the catalog can produce is recognized. For any other, I see where matching
   stopped, and what's offered next really can come next.
6. No translation leaves out a place, a slope or a condition because the catalog forgot it.
