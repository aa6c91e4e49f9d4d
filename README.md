# Getting Ready for Several Appointments

Someone who is booked for three hospital tests gets three leaflets, and one may say to drink a litre
of water while another says to take nothing. This page merges them into one timeline, and spots
instructions that can't all be followed.

Tick your appointments and say when they are. Answer whichever questions matter about your sleep,
your journey and your ride home. You get either **a plan** to print or add to a calendar, or **a
question for the booking desk** with up to three orders that would work. The first screen has three
examples to try.

**The ten leaflets are made-up samples. No clinician has checked them, and this isn't medical
advice.** There's no server, and what you enter stays in your browser. The page is written in Stet,
whose pages are experimental, and it has only been tried in Chromium.

    stet run --watch                   # serves it at http://127.0.0.1:8080
    stet prove --thorough              # proves the claims
    stet test --thorough --scripts     # runs the tests, some of them in Chromium
    stet release                       # writes the site to site/dist

## The rules that it keeps

**Every instruction names its leaflet and keeps its exact interval.**
It's proved that each instruction is a line of a booked leaflet, at exactly that line's distance from
its appointment, and that a plan's contents leave none out, even one that's overruled. Turning those
minutes into words and clock times, including across a change of the clocks, is only tested.

**Overlapping restrictions resolve to the stricter.**
It's proved that at every minute the merge holds the strictest limit that any leaflet sets on each
topic, with no minute lost or added, and that each period in a plan has that limit. It's also proved
that a stricter limit forbids every task that a looser one does. The order of the rows, and that
"You can eat as usual" never comes early, are only tested.

**A requirement that clashes with a restriction is always referred to staff.**
It's proved that the answer is a referral, and never a plan, if for even one minute one leaflet
requires what another forbids, if two appointments overlap, or if a test comes too soon after one
that spoils it. It's also proved that no plan has you travelling while you must stay at home, or
going home in a way that a leaflet forbids. These are only tested: that appointments which fit do
get a plan, that a step during another test or one that you can't get up for is referred, and the
wording of the question.

**A suggested order would work.**
Each one is checked, on every call, by the rules that judge your own appointments. It's proved that
one which passes has no clash, overlap or spoiled test. That the search finds one, keeps the same
tests, moves few of them and never moves one that has begun is only tested.

**The page never advises changing a medicine.**
This is tested, and not proved. A leaflet lists the medicines that matter to it apart from its timed
lines, and wherever that list is shown, the page only says to ask staff. Tests hold those sentences to
their exact words, and search the rest of a plan and a referral, with all ten leaflets, for any mention.
Bowel preparation is given just as its leaflet has it, and is never moved or dropped to suit another.

The proofs take the leaflets, and the tables of what forbids or spoils what, as they find them. Tests
repeat each leaflet's times. Everything that's drawn, saved, printed or downloaded is only tested.

## Where the brief was silent

- Each kind of test can be booked once, and all are taken to be at one hospital, in the device's time zone.
- There's no plan until every ticked appointment has a date and a time, within two years of today.
  One in the past is allowed, since last week's barium can spoil tomorrow's scan.
- A task that only partly overlaps a restriction is referred too, and isn't squeezed into what's left.
- Suggested times are on weekday half hours from 8:00 to 16:30, up to six weeks later, and leave a
  day's notice before their preparation. The page can't know which are free.
- If no move can help, as with having nobody to take you home, the desk is asked without an order.
- Fasts that join into one that's longer than any leaflet asks still get a plan, with a warning.
- You're taken to go home between two appointments if you'd have an hour there.
- The ride home is asked about again when its appointment's date changes.

## The code

| In site/src | |
|-|-|
| rules/ | The rules and their claims, with no vars or views. leaflets.stet has the samples, and safety.stet says what "safe" means apart from the code that decides it |
| answers.stet, patient.stet | What's saved, and the page's state |
| calendar.stet, words.stet, desk.stet, explanations.stet, reminders.stet | Local time, and all that's put into words |
| app.stet, views/ | The three screens |

It uses Stet's look, icons, dialog, tabs, toasts and tooltips. It leaves out extra/data_table, since
the timeline is a list that must stay in order of time, and extra/sortable, since an order comes from
times and can't be dragged. The ten tests are all in sight, so they need no combobox, and Undo is one
step on a toast, so it needs no extra/undo.
