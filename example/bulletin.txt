Avalanche danger
In Valais and around St. Moritz the avalanche danger is considerable.
Slab avalanches are possible on very steep north-facing slopes
# This is a note, and isn't published. Check the height with the observer at noon.
above 2,400 m.

Outlook
Expect 20 to 40 cm of new snow. The danger will increase quickly overnight.
