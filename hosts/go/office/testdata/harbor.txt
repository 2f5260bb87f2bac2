NOT READY
  Contact Luis Reyes, Marta Reyes
    Ben Reyes, activity boat ride: conflicting (see slip 2, slip 3)
  Contact Tom Novak
    Eli Novak, trip: unsigned (see slip 7)
    Eli Novak, activity gallery tour: unsigned (see slip 7)
    Eli Novak, activity boat ride: unsigned (see slip 7)
    Eli Novak, activity tide pools: unanswered
  Find 1 more adult
    Harbor, group 3 (sitting out): 1 more adult
  Find 1 more seat

Stop: Museum
  Group 1, gallery tour: ready
    Adults: Ms. Ito
    Children: Ada Okafor, Ben Reyes, Cleo Park
  Group 2, gallery tour: ready
    Adults: Mr. Bell
    Children: Dev Shah, Gus Moreau
  Spare adults: Hana Park

Stop: Harbor
  Group 1, boat ride: ready
    Adults: Mr. Bell, Hana Park
    Children: Ada Okafor, Dev Shah
  Group 2, tide pools: ready
    Adults: Ms. Ito
    Children: Ben Reyes, Gus Moreau
  Group 3, sitting out: NOT READY, needs 1 more adult
    Adults: none
    Children: Cleo Park
  Instead: Ben Reyes, tide pools (conflicting)
  Instead: Cleo Park, sitting out (refused)
  Instead: Gus Moreau, tide pools (no room)

Minibus: ready
  Adults: Ms. Ito, Mr. Bell, Hana Park
  Children: Ada Okafor, Ben Reyes, Cleo Park, Dev Shah, Gus Moreau

Pickup changes
  Ada Okafor: Grandma Ife

Not attending
  Eli Novak (unsigned)
  Fay Lund (refused)
