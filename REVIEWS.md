# Reviews
Each review describes the library as it was then. Bugs 1 to 3 have since been mended, and so have point 7 and the no from the same day in point 1. The owner has settled the two open questions in point 4 as the program has them.

## 2027-01-07, after promised places
Two bugs, both in how names are compared. None was found in promises, teams, groups or buses.

### What was tried
All of it went through the Go package or the small caller, on a release build.
- 24,000 random trips of up to 80 children, with and without teams and promises, against a model written for this review. For the 16,000 small ones, every way to place the children and post the adults was tried. Each trip was planned again with its slips shuffled, its promises reversed and repeated, and the missing adults added. Nothing differed from the rules, and no call failed.
- Names in other scripts and cases, odd spaces, and near misses of the words for nobody. Dates and capacities at their limits. Files that are empty, cut short or doubled, or have a key twice.
- 80,000 calls from 500 goroutines at once, which gave the same plan in steady memory. The README's steps for using the library from another module.
- Large trips: 10,000 children took about 2 s, even with 20 activities at one stop or 10,000 volunteers, and 50,000 in teams took 6 s.

### Bugs
Both begin from this trip. Ada's guardians are Ngozi and Obi. Ngozi's signed slip s1, of 2026-12-15, says yes to the trip and the boat, and names Aunt Jo for pickup. The boat needs two adults, the volunteers are Bell and Ito, and the van has room. Any slip s2 is signed, and dated 2027-01-04.

**1. A Turkish name that's typed again in capitals counts as a second person.** Rule 11 in NOTES.md says that nobody is counted twice because an ID was typed again in another case. YILMAZ is Yılmaz in capitals, and ALİ ÇELİK is Ali Çelik. Other pairs, such as Weiß and WEISS, are caught.

| Input | The right answer | What it did |
|-|-|-|
| The volunteers are "Ms. Yılmaz" and "MS. YILMAZ", or "Ali Çelik" and "ALİ ÇELİK" | `duplicate_id` at `volunteers[1]` | The plan is ready, with one real adult on a boat that needs two |
| The roster is "Ada Yılmaz" and "ADA YILMAZ". s1 is for the first, and Ngozi's s2, a no to the trip, is for the second | `duplicate_id` at `children[1]` | The plan is ready, and Ada is on the van and the boat against that no |
| s1 names "Ayşe Yılmaz" for pickup, and Obi's s2 names "AYŞE YILMAZ" | Granted, since names are compared ignoring case | Conflicting, and the plan isn't ready |

**2. The blank character U+2800 is taken for a name.** This one is rare. It's the empty Braille cell, which people paste to leave a required box empty. NOTES.md says that a name is blank if nothing in it can be seen.

| Input | The right answer | What it did |
|-|-|-|
| Ngozi's s2 has only U+2800 for pickup | Aunt Jo stands, as she does with a zero-width space | Aunt Jo is dropped, and pickup is granted to that character. The plan is ready, and the report shows `Ada:` and a blank |
| The volunteers are "Bell", and "Bell" followed by U+2800 | `duplicate_id` at `volunteers[1]`, by rule 11 | The plan is ready, with Bell counted twice |

### For the owner to decide
Each of these follows README.md or NOTES.md, but could hurt someone. Where six children are named, the trip is the promises ticket's: Ada, Ben, Cleo, Dev, Eli and Fay, with a boat for three, and then the pools.

1. **A no can lose to an earlier yes from the same day.** Ngozi's yes is entered with a time, 09:00 on 4 January. Her paper no from that afternoon is entered with just the date, which is midnight. Ada is on the boat, and the plan is ready. With no time on either, they'd conflict. A no whose date is mistyped as an earlier day, after `SentOut`, is lost in the same way.
2. **Other ways to write "nobody" are granted as an adult's name.** "No one else", "Nobody else", "No-one", "None.", "N / A", a long dash, and "No one" with a no-break space each give a ready plan, with a line such as `Ada: No one else`. An office program that reads the status sees `granted`.
3. **IDs that look alike can count as two adults.** "Mr. Bell" with an ordinary space and with a no-break one, or "O'Neil" with a straight and a curly apostrophe, make a boat for two adults ready.
4. **A broken promise isn't flagged.** With Cleo, Dev, Eli and Fay promised, the report begins `READY: nothing is missing`, and Fay's line reads just like those of Ada and Ben, who had no promise. This is an open question in NOTES.md. The other one there behaves as it says: a promised child with an unsigned slip has no place held, and the family is contacted.
5. **The roster often doesn't decide who gets the boat, so a needless promise can take it from others.** Add a third activity, beach, with a no from Ben and Cleo and a yes from the rest. Nobody is sent there, yet the boat has Ada, Dev and Eli, and Ben and Cleo have `no_room`. Now promise Ada the place that she already has. The boat has Ada, Ben and Cleo, so Dev and Eli lose theirs. On 300 random trips of 75 with three activities, a promise to the first child on the boat took it from others in 42, and from as many as 12 children. NOTES.md lets the roster decide only among children who may do the same activities.
6. **A family is called about a place that their child can't get.** Dev, Eli and Fay are promised, which fills the boat, and Ada's slip leaves it blank. The plan isn't ready until her family answers, though no answer could move her. NOTES.md asks even about a full activity because places are shared out afresh, but promised ones aren't.

## 2027-01-07, a second look
One more bug, which is of the same kind as bug 1 above. The code hasn't changed, so both of those are still open. Nothing else broke a rule.

### What was tried
All of it went through the Go package or the small caller, on a release build.
- 25,200 random trips, 1,200 of them with 100 to 500 children. Without promises, each got just the plan that the commit before the promises ticket gives. With promises added, a separate check found no chain of moves that would place the children better, or keep teams together better. No call failed.
- For 6,300 of those, the office's week: answer every question, find the adults and seats, and plan again. Each became ready, most within two rounds and all within nine.
- Every Unicode character as an ID, and each letter against its other cases and its decomposed form. By Unicode's default rules, only the Turkish ı was missed.
- Dates at the edges of `SentOut` and `AsOf`, in zones from -12:00 to +14:00. The paths and wording of malformed fields.
- Other shapes of large trip: 300 activities, 30 stops, thousands of cars, 100,000 wishes for three chaperones, 10,000 slips for one child, and a pickup name with 600,000 accents. None took over 5 s.
- Go builds with the race detector, strict cgo checks, static linking and vendoring. A small stack, a limit on address space and a full output device.

### Bug
**3. A Greek name that's typed again in capitals counts as a second person.** Greek drops its accents in capitals, so ΜΑΡΙΑ is the correct way to write Μαρία in capitals, and rule 11 rules out counting it twice. Only the nonstandard ΜΑΡΊΑ is caught. Most Greek names have an accent, and mending bug 1 for Turkish alone would leave this. The trip is the one under Bugs above.

| Input | The right answer | What it did |
|-|-|-|
| The volunteers are "Μαρία" and "ΜΑΡΙΑ" | `duplicate_id` at `volunteers[1]` | The plan is ready, with one real adult on a boat that needs two |
| The roster is "Ελένη" and "ΕΛΕΝΗ". s1 is for the first, and Ngozi's s2, a no to the trip, is for the second | `duplicate_id` at `children[1]` | The plan is ready, and she's on the van and the boat against that no |
| s1 names "Νίκος" for pickup, and Obi's s2 names "ΝΙΚΟΣ" | Granted, since names are compared ignoring case | Conflicting, and the plan isn't ready |

Two near cases aren't counted as bugs, but belong with the mending. "Élodie" and "ELODIE" are two adults, which may fairly be called another spelling. And U+FFFC, the placeholder that a pasted picture leaves in text, does both things that U+2800 does in bug 2, though some fonts show it as a box.

### For the owner to decide
None of these breaks README.md or NOTES.md. They're numbered on from the list above, and use its trip of six children.

7. **A no to "boat" doesn't cover "Boat" at another stop.** The harbor has "boat", the lake has "Boat", and the first slips say yes to both. Ada's guardian later signs a no to "boat", and Bell declines "boat". The plan is ready, with Ada and Bell on the lake's Boat. At one stop, those two IDs would be refused as a repeat.
8. **"Same as before" for pickup drops the adult that it means.** Ada's first slip names Aunt Jo, and a later one has "Same as before", "same", "TBD" or "?". Aunt Jo is gone from the plan, pickup is granted to those words, and the plan is ready.
9. **Teams can leave a child alone with one adult, where the same trip without teams doesn't.** Just set `in_teams`. The boat's one group of three becomes (Bell: Ada, Ben) and (Ito: Cleo). With five volunteers and no limit on the boat, four children are each alone with an adult. The only way to forbid that is to ask for two adults in every group. The boat also gains adults, whom its capacity doesn't count.
10. **Leaving the alternative blank wins the boat.** Dev, Eli and Fay say yes to the boat and leave the pools blank. They take all three places from Ada, Ben and Cleo, who filled in the whole slip. The plan is ready, and nobody is asked about the pools.
11. **The office is sent to find adults that it doesn't need.** The volunteers are Bell and Ito. A van for 7 is listed before a coach for 50, and each needs two adults. Both adults ride the van with Ada, the other five children are on the coach, and the report says `Find 2 more adults`. With the coach alone, the plan is ready.
12. **A spare volunteer keeps a seat that a promised child lacks.** Fay is promised, and the coach has 8 seats. She has her place on the boat and no seat, while Park, whom no group or bus needs, has one. The plan does ask for a seat.
13. **A parent whose ID differs in case loses their child without notice.** In teams, Ada's guardian is "park" and the volunteer is "Park". She's in Bell's team, and isn't listed as unmatched.

Smaller things:
- If two children are both "Ada", the right `duplicate_id` comes with a false `not_a_guardian` for the first one's slip, which invites a wrong correction.
- A child's ID is accepted as their own guardian, or as a volunteer. Ada can sign her own slip and be her group's one adult, in a ready plan.
- With IDs such as "Bell, Tom", the report's `Adults: Bell, Tom` reads as two people.
- An office program that runs `go mod vendor` no longer builds, since `lib/fieldtrip.h` isn't found. The README's own steps work.
