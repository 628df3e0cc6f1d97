Avalanche danger
In Valais and around St. Moritz the avalanche danger is considerable.
Slab avalanches are possible on very steep north-facing slopes
above 2200 m.

Outlook
The danger will increase quickly overnight.
